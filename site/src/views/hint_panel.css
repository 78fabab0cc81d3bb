.panel { gap: 0 }
header { display: flex; align-items: start; justify-content: space-between; gap: 0.75rem }
.total b { color: var(--foreground) }
.ask { display: grid; flex: none; gap: 0.15rem; text-align: center }

.hint {
  display: flex;
  flex-wrap: wrap;
  align-items: center;
  justify-content: space-between;
  gap: 0.5rem 0.9rem;
  margin-top: 0.6rem;
  padding: 0.7rem;
  border: 2px dashed var(--hint);
  border-radius: 12px;
  background: color-mix(in srgb, var(--hint) 9%, transparent);
}

.hint p { flex: 1 1 14rem }
.hint:has(:global(.timeline)) p { flex-basis: 100% }
