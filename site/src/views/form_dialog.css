h2 { font-size: 1.3rem; overflow-wrap: anywhere; }
