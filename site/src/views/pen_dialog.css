fieldset {
  display: grid;
  grid-template-columns: repeat(auto-fit, minmax(6.8rem, 1fr));
  align-items: end;
  gap: 8px 12px;
}

legend { color: var(--primary-text); font-weight: 650 }
label { font-size: 0.85rem }
input { width: 100% }
p { margin: 0 }

/* On a small screen, the reason would otherwise be far below the field that it's about. */
.alert { position: sticky; bottom: 0 }
