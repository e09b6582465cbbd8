h2 { overflow-wrap: anywhere; }
.muted { font-size: 0.92rem; }
