/* The dialog would otherwise inherit these from its table cell. */
.in-cell { white-space: normal; text-align: start }
