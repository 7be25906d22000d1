li { column-gap: 0.75rem }
li p { margin: 0 }
.report-usage { font-weight: 600 }
li small { white-space: normal }
