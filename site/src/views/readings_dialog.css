form { --code-min-height: 14rem; --code-max-height: 14rem }
select { width: auto }
p { margin: 0 }
label { display: flex; align-items: center; gap: 8px; margin: 0; font: inherit }
input { width: 3.5rem; margin: 0 }
.row { align-items: center }
