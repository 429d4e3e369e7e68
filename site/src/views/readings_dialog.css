textarea {
  height: 14rem;
  font-family: ui-monospace, monospace;
  font-size: 0.85rem;
  white-space: pre;
  field-sizing: fixed;
}

select { width: auto }
p { margin: 0 }
