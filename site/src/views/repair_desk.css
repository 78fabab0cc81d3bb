.workings { display: flex; flex-wrap: wrap; align-items: start; gap: 0.75rem 1.5rem }

footer { display: flex; align-items: center; justify-content: space-between; gap: 0.75rem }
footer button { flex: none }
#verdict { scroll-margin: 2rem }
