header { display: flex; flex-wrap: wrap; gap: 0.3rem 0; align-items: center }

img { width: 1.8rem; margin: 0 0.5rem 0 0 }
h1 { flex: 1; font-size: 1.3rem; white-space: nowrap }

.acid { color: light-dark(#d6336f, var(--pink)) }
.neutral { color: light-dark(var(--purple), #b892f5) }
.base { color: light-dark(#0b8565, var(--green)) }

nav { display: flex; gap: 0.35rem; width: 100%; padding: 0 }

nav > * {
  flex: auto;
  gap: 0.3rem;
  padding-inline: 0.3rem;
  border: 1px solid var(--edge);
  background: var(--paper);
  color: var(--foreground);
  font-size: 0.85rem;
}

nav > :hover, nav > [aria-current] { border-color: var(--primary); color: var(--primary-text) }

@media (max-width: 374px) { nav :global(svg) { display: none } }
