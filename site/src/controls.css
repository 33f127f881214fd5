.dials { display: grid; gap: 0.25rem }

.liquids { display: grid; grid-template-columns: 1fr 1fr; gap: 0.5rem }

.bottle {
  gap: 0.55rem;
  height: auto;
  padding: 0.15rem 0.4rem;
  border: 2px solid var(--edge);
  background: none;
  box-shadow: none;
  font-weight: 600;
  line-height: 1.2;
  text-align: start;
  white-space: normal;
}

.bottle :global(svg) { width: 1.6rem; height: 1.6rem; color: var(--liquid-edge) }
.bottle small { display: block; color: inherit; font-weight: 400; opacity: 0.75 }
.bottle[aria-pressed="true"] { border-color: var(--liquid-edge); background: var(--liquid); color: #2b2040 }
.bottle[aria-pressed="true"] :global(svg) { color: inherit }

/* Both liquids are too pale to stand out from a light contrast theme. */
@media (forced-colors: active) {
  .bottle[aria-pressed="true"] { border-color: Highlight; background: Highlight; color: HighlightText }
}

.size { display: grid; grid-template-columns: auto 1fr 4rem; gap: 0.7rem; align-items: center }
.size input { width: 100%; min-height: 2rem }
.size b { text-align: end; white-space: nowrap }

.trigger { display: grid; grid-template-columns: 3.4rem 1fr 3.4rem; gap: 0.5rem }
.trigger button { height: 2.8rem; font-size: 1.15rem; white-space: normal }

@media (max-width: 374px) {
  .bottle { gap: 0.3rem; padding-inline: 0.25rem }
  .trigger .primary { padding-inline: 0.3rem }
}
