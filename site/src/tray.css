.tray { display: flex; flex-wrap: wrap; gap: 0.25rem 0; align-items: center; justify-content: end }

.undoing { display: flex }
.undoing button:not(.icon) { padding-inline: 0.5rem }

ol { display: flex; flex: 1; gap: 0.25rem; margin: 0; padding: 0; outline: none; list-style: none }

li { width: 3.2rem; height: 3.2rem; margin: 0 }

li:not(.poured), li button {
  display: grid;
  place-content: center;
  border: 2px solid var(--edge);
  border-radius: 50%;
  color: var(--muted-foreground);
}

li.spare { border-style: dashed }
small { color: inherit; font-size: 0.8rem }

.poured button {
  gap: 0;
  width: 100%;
  height: 100%;
  padding: 0;
  border-color: var(--liquid-edge);
  background: var(--liquid);
  color: #2b2040;
  line-height: 1.05;
  text-align: center;
  cursor: pointer;
}

.poured button:hover { border-color: var(--primary) }
.poured .marked { position: relative; border: 3px solid var(--foreground) }

.cross {
  display: flex;
  position: absolute;
  top: -0.7rem;
  right: 0;
  padding: 0.1rem;
  border-radius: 50%;
  background: var(--foreground);
  color: var(--paper);
}

.cross :global(svg) { width: 1rem; height: 1rem; stroke-width: 3 }
