li p { margin: 0 }
.report-usage { font-weight: 600 }
li small { white-space: normal }
.report-source :global(.email) { display: inline-block; font-size: inherit }
.report-source :global(.email)::before { content: "(" }
.report-source :global(.email)::after { content: ")" }
.show-all { justify-self: start }
