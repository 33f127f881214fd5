.tray { display: flex; flex-wrap: wrap; align-items: center; justify-content: end }
.tray button:not(.icon) { padding-inline: 0.5rem }

ol { display: flex; flex: 1; gap: 0.25rem; margin: 0; padding: 0; list-style: none }

li {
  display: grid;
  place-content: center;
  width: 2.3rem;
  height: 2.3rem;
  margin: 0;
  border: 2px solid var(--edge);
  border-radius: 50%;
  color: var(--muted-foreground);
  font-size: 0.85rem;
}

.spare { border-style: dashed }
.spare small { font-size: 0.64rem }
.poured { border-color: var(--liquid-edge); background: var(--liquid); color: #2b2040; font-weight: 700 }
