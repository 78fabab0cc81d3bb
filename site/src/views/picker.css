nav { display: flex; flex-wrap: wrap; gap: 0.3rem }

a {
  position: relative;
  display: grid;
  place-items: center;
  width: 2.15rem;
  height: 2.15rem;
  border: 1px solid var(--seam);
  border-radius: 50%;
  background: var(--sheet);
  color: inherit;
  font-weight: 600;
  text-decoration: none;
}

a:hover { border-color: currentColor }
a[aria-current], a.current { background: var(--foreground); color: var(--paper) }
