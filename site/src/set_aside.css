/* The dialog would otherwise inherit these from its table cell. */
.in-table { text-align: start; white-space: normal; font-size: 1rem }
