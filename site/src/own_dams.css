.storms { gap: 2.5rem }
.check { gap: .875rem }
.check h3 { font-size: 1.125rem }
.reason { margin-top: -.625rem }
