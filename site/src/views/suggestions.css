.suggestions {
  display: grid;
  align-content: start;
  gap: 5px;
  padding-top: 10px;
  border-top: 1px solid var(--border);
}

header { display: flex; align-items: baseline; justify-content: space-between }
small, p { margin: 0; color: var(--muted-foreground); font-size: 0.78rem }

.choice {
  display: flex;
  align-items: baseline;
  gap: 10px;
  padding: 6px 10px;
  border: 1px solid var(--border);
  border-radius: var(--radius);
}

.choice:first-of-type { border-color: var(--eaten); background: var(--success-soft) }
.choice:hover { border-color: var(--success) }

em {
  margin-left: auto;
  color: var(--success);
  font-size: 0.85rem;
  font-style: normal;
  font-weight: 650;
}
