.input { white-space: nowrap }
input { min-width: 0; width: 100% }
input:invalid, .input:has(:invalid) { border-color: var(--destructive); color: var(--destructive) }
.field-error { margin: 0; color: var(--destructive) }
