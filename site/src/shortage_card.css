.shortage { display: flex; flex-direction: column }
h2 { font-size: 1.25rem }
