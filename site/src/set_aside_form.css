/* The dialog is drawn inside a table's cell, and would inherit its text styles. */
form { text-align: start; white-space: normal }
