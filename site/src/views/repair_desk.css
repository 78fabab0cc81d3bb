footer { display: flex; align-items: center; justify-content: end; gap: 0.75rem }
footer button { flex: none }
