section { --shade: var(--booked) }
b { font-weight: 600 }
.total { color: var(--muted-foreground) }
.over { color: var(--destructive); font-weight: 600 }
.row { align-items: center }
