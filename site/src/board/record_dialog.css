h2 { overflow-wrap: anywhere }
.choices { gap: .25rem .75rem }
.picker label > :global(*), .picker :global([role=combobox]) { width: 100% }
