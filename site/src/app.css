.page { max-width: 82rem; margin: auto; padding: 0.75rem clamp(0.6rem, 2vw, 1.5rem) 1rem }

.masthead {
  display: flex;
  flex-wrap: wrap;
  align-items: center;
  gap: 0.5rem 1rem;
  margin-bottom: 1rem;
  padding-bottom: 0.75rem;
  border-bottom: 2px dashed var(--seam);
}

.masthead hgroup { flex: 1 1 19rem }
h1 { font-size: clamp(1.25rem, 4vw, 1.7rem) }

main { display: grid; grid-template-columns: minmax(0, 1fr); gap: 1.25rem; align-items: start }
.play { display: grid; grid-template-columns: minmax(0, 1fr); gap: 0.75rem }

.brief { display: flex; flex-wrap: wrap; align-items: center; gap: 0.5rem 1rem }
.brief hgroup { flex: 1 1 15rem }
.brief h2 { font-size: 1.35rem }
.pattern { margin: 0 }
.pattern figcaption { margin: 0 0 0.2rem 0.5rem; font-size: 0.8rem; font-weight: 600 }

@media (min-width: 62rem) {
  main { grid-template-columns: repeat(2, minmax(0, 1fr)) }
}

/* The knitters stay in view beside a long notebook, if the window is tall enough for them. A watched
   theory takes more room, and its end could be stuck out of sight. */
@media (min-width: 62rem) and (min-height: 41rem) {
  .play:not(.rehearsing) { position: sticky; top: 0.75rem }
}
