.book { width: 62rem; max-width: calc(100vw - 1.2rem); background: var(--wall) }

header { display: flex; gap: 0.8rem; align-items: center }
h2 { flex: 1; font-size: clamp(1.15rem, 4vw, 1.6rem) }
h3 { font-size: 1.1rem }
.total { color: var(--muted-foreground); white-space: nowrap }

ol {
  display: grid;
  grid-template-columns: repeat(2, minmax(0, 1fr));
  gap: 0.5rem;
  margin-block: 0.4rem 0;
  padding: 0;
  list-style: none;
}

li { margin: 0 }

a {
  display: grid;
  grid-template-columns: 1fr auto;
  gap: 0.3rem;
  align-items: center;
  height: 100%;
  padding: 0.7rem 0.6rem;
  border: 1px solid var(--edge);
  border-radius: var(--radius);
  background: var(--paper);
  color: inherit;
  text-decoration: none;
  transition: translate 0.15s;
}

a:hover { border-color: var(--primary); translate: 0 -2px }
b { grid-column: 1 / -1; font-size: 0.85rem }

.swatches { display: flex; grid-column: 1 / -1; gap: 2px }
.swatches i { flex: 1; height: 1.5rem; border-radius: 2px 2px 7px 7px; background: var(--juice) }

@media (min-width: 560px) { ol { grid-template-columns: repeat(3, minmax(0, 1fr)) } }
@media (min-width: 1000px) { ol { grid-template-columns: repeat(6, minmax(0, 1fr)) } }
