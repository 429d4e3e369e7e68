.account {
  display: grid;
  grid-template-columns: repeat(5, 1fr);
  gap: 6px 28px;
  margin: 0;
  padding: 8px 14px 10px;
}

.account div {
  position: relative;
  padding-left: 8px;
  border-left: 4px solid var(--tone, var(--foreground));
}

dt { color: var(--muted-foreground); font-size: 0.75rem; font-weight: 400; line-height: 1.2 }
dd { margin: 0; font-size: 1rem; font-weight: 650; line-height: 1.3; white-space: nowrap }

.account div + div::before {
  content: "+";
  position: absolute;
  top: 6px;
  left: -24px;
  color: var(--muted-foreground);
}

.account .sent + div::before { content: "=" }

@media (width < 700px) {
  .account { grid-template-columns: 1fr 1fr; padding-left: 34px }
  .sent { grid-column: span 2 }
}
