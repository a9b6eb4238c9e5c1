/* Older readers only know word-wrap and page-break-before. */
body { overflow-wrap: break-word; word-wrap: break-word; }
h1 { font-size: 1.4em; }
pre { font-family: monospace; white-space: pre-wrap; overflow-wrap: break-word; word-wrap: break-word; }
.new-page { page-break-before: always; break-before: page; }
