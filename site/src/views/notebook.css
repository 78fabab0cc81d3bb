ol { margin: 0 -0.5rem -0.5rem; padding: 0; list-style: none }

.entry {
  display: flex;
  flex-wrap: wrap;
  align-items: center;
  gap: 0.4rem 0.6rem;
  margin: 0;
  padding: 0.5rem;
  border-top: 1px dashed var(--seam);
}

.entry[aria-current="true"] { background: color-mix(in srgb, #f2c14e 13%, transparent) }
.entry > div { min-width: 0 }
.entry .icon { border-radius: 50% }
.order { flex: 1 1 14rem }
.observed { margin-left: auto }
.entry :global(.scarf > svg) { width: auto; height: 2.2rem }
.predicted { display: flex; flex: 1 1 24rem; align-items: center; justify-content: end; gap: 0.6rem }
