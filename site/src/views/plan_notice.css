.notice { display: flex; align-items: center; gap: 10px; margin-bottom: 8px; padding: 4px 4px 4px 12px }
p { flex: 1; margin: 0; font-size: 0.85rem }
