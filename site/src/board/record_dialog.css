h2 { overflow-wrap: anywhere }
.choices { gap: .25rem 1.5rem }
.picker label > :global(*), .picker :global([role=combobox]) { width: 100% }
