.desk { outline: none }
.stage { display: grid; grid-template-columns: minmax(0, 1fr); gap: 0.75rem; padding: 0.75rem 0 0 }

@media (width < 20rem) {
  .desk :global([role="tab"]) { flex: 1 1 auto; height: auto; padding-block: 0.4rem; white-space: normal }
}
