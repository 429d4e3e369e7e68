/* The figures change during a drag, and mustn't rewrap the header and move the lanes. */
.row { flex: 1 1 47rem }
h2 { white-space: nowrap }

@media (width < 830px) { h2 { width: 100%; font-size: min(0.95rem, 3.5vw) } }
