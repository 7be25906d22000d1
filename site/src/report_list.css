li p { margin: 0 }
.report-usage { font-weight: 600 }
li small { white-space: normal }
