section { --shade: var(--booked) }
