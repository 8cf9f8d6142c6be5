.news { --gap: 0.25rem }
.news a { color: inherit; text-decoration: none; overflow-wrap: anywhere }
.news a:hover { text-decoration: underline }
