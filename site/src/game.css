.verdict { font-weight: 600 }

/* After a win, the cups hop one after another. */
.solved :global(.cup) { animation: hop 0.6s ease-in-out 2 }

@keyframes hop { 40% { translate: 0 -22px } }
