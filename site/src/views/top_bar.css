.top { display: flex; flex-wrap: wrap; align-items: center; gap: 4px 14px }
h1 { display: flex; align-items: center; gap: 8px }
h1 :global(svg) { width: 24px; height: 24px; color: #f7654b }
p { flex: 1 1 12rem; margin: 0; line-height: 1.25; font-size: 0.85rem }
.row { --gap: 4px }
