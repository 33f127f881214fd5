.victory { display: grid; gap: 0.3rem; justify-items: center; text-align: center }
.victory :global(.stars) { font-size: 2.4rem }
.victory :global(.earned) { animation: arrive 0.5s ease-out backwards }

h3 { font-size: 1.5rem }
p { text-wrap: balance }

.onward { display: grid; grid-template-columns: auto 1fr; gap: 0.5rem; width: 100%; margin-top: 0.5rem }
.onward > :global(*) { height: 3rem; padding-inline: 1.1rem; font-size: 1rem; white-space: normal }

@media (max-width: 374px) { .onward > :global(*) { padding-inline: 0.6rem } }

@keyframes arrive { from { scale: 0; rotate: -90deg } 70% { scale: 1.3 } }
