nav { display: flex; flex-wrap: wrap; gap: 0.3rem }

a {
  position: relative;
  display: grid;
  place-items: center;
  width: 2.15rem;
  height: 2.15rem;
  border: 1px solid var(--seam);
  border-radius: 50%;
  background: var(--sheet);
  color: inherit;
  font-weight: 600;
  text-decoration: none;
}

a:hover { border-color: currentColor }
a[aria-current], a.current { background: var(--foreground); color: var(--paper) }

a[data-standing="reliable"]::after { content: "✓"; background: #9cc47f }
a[data-standing="perfect"]::after { content: "★"; background: #f2c14e }

a::after {
  position: absolute;
  inset: -0.3rem -0.25rem auto auto;
  width: 1rem;
  border-radius: 50%;
  color: #33261f;
  font-size: 0.7rem;
  line-height: 1rem;
  text-align: center;
}
