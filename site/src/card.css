section { display: grid; gap: 0.1rem; align-content: start }

hgroup { display: flex; flex-flow: row-reverse wrap; gap: 0 0.6rem; align-items: baseline; justify-content: space-between }
hgroup p { display: flex; gap: 0.5rem; align-items: center; color: var(--primary-text); font-size: 0.7rem; font-weight: 700; letter-spacing: 0.07em; text-transform: uppercase }
h2 { flex: 1; font-size: 1.25rem; white-space: nowrap }
