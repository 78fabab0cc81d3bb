/* A dashed frame sets what's only supposed apart from a real trial. */
.panel { gap: 0.5rem; border: 2px dashed var(--hint); scroll-margin: 0.25rem }
header { display: flex; align-items: center; justify-content: space-between; gap: 0.5rem }
header button { flex: none }
.buttons { display: grid; grid-template-columns: repeat(3, 1fr); gap: 0.4rem }
.buttons button { padding-inline: 0.4rem; touch-action: manipulation }

dl { display: grid; gap: 0.3rem 0.6rem; align-items: center; margin: 0 }
dt { font-size: 0.85rem; font-weight: 600 }
dd { margin: 0 }

@media (min-width: 30rem) {
  dl { grid-template-columns: auto minmax(0, 1fr); row-gap: 0.5rem }
}

/* These keep their room as the words come and go. */
.narration, .conclusion { min-height: 3em }
