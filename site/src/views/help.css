.help { width: min(42rem, 100vw - 1.5rem); max-width: none; gap: 0.5rem }
.title { display: flex; align-items: center; justify-content: space-between }
h2 { margin: 0; font-size: 1.5rem }
h3 { margin-top: 0.5rem; font-size: 1.15rem }
ul { padding: 0.6rem 0.8rem; border-radius: 10px; background: var(--paper); list-style: none }
