.verdict {
  --tone: var(--bad);
  display: grid;
  grid-template-columns: minmax(0, 1fr);
  gap: 0.5rem;
  margin-top: 0.75rem;
  padding: 0.8rem;
  border: 2px dashed color-mix(in srgb, var(--tone) 45%, transparent);
  border-radius: 12px;
  background: color-mix(in srgb, var(--tone) 6%, transparent);
}

.passed { --tone: var(--good) }
h4 { font-size: 1.1rem }

.spread {
  display: flex;
  flex-wrap: wrap;
  align-items: center;
  justify-content: space-between;
  gap: 0.5rem 0.9rem;
}

.spread > :is(p, hgroup) { flex: 1 1 12rem }

.rosette { width: 4rem; fill: #e8ae2e; animation: pin-on 0.6s ease-out }
.rosette path { fill: var(--knitter) }
.rosette .middle { fill: #fff3cf; stroke: #b9821a; stroke-width: 2; stroke-dasharray: 3 2 }
.rosette text { fill: #6b4708; font: 700 16px var(--font-heading); text-anchor: middle }

@keyframes pin-on {
  from { scale: 0; rotate: -90deg }
  70% { scale: 1.25; rotate: 8deg }
}
