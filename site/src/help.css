.help { width: 38rem; background: var(--paper) }

h2 { font-size: 1.6rem; outline: none }

.scale { display: flex; padding: 0; overflow: hidden; border-radius: var(--radius); list-style: none }

.scale li {
  display: grid;
  flex: 1;
  margin: 0;
  padding: 0.5rem 0;
  background: var(--juice);
  color: var(--on-juice);
  font-size: 0.8rem;
  text-align: center;
}

ol { display: grid; gap: 0.4rem }

.help :global(.shortcuts) { columns: 3; column-gap: 1.5rem; font-size: 0.9rem }

button { width: 100%; height: 2.8rem }
