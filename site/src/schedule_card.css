.schedule > *, .schedule-status p { margin: 0 }
.schedule ol { columns: 14rem; font-variant-numeric: tabular-nums }
.schedule li { margin: 0; padding: .15rem .6rem; break-inside: avoid }
.schedule li::marker { color: var(--muted-foreground); font-size: .75rem }
