section { --shade: var(--booked) }
.row { align-items: center }
