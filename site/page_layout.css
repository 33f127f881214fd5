/*
  The page's three layouts, with every rule that depends on which of them is in use.

  - Upright: one column, with the board above the controls. It's for any window that the others aren't.
  - Large: the board takes the full height, and the rest goes beside it.
  - On its side: the board fits a small window's height, and stays put while the rest scrolls beside it.

  The two outer @media conditions are opposites, so change them together. README.md gives these sizes
  too, and page_layout.tests tries windows at them. A view's own sheet may still squeeze its parts on
  a narrow phone. Those sheets come after this one, so a rule here has to be more specific to win.

  A board's width is worked out from the height that it has. With its tags, it's 0.848 times as wide as
  it's tall when it's small, and 0.859 when it's large. So if `height` in scenery.stet or the tags in
  order.css change, the 0.85 and the 0.84 below have to follow.
*/

/* Upright. The 34rem here only stops the board from growing huge on a tablet. */
.kitchen {
  display: grid;
  grid-template-areas: "header" "card" "stage" "controls";
  grid-template-columns: minmax(0, 34rem);
  gap: 0.6rem;
  justify-content: center;
  padding: 0.5rem 0.6rem 1rem;

  > main { display: contents }
}

.masthead { grid-area: header }
.recipe-card { grid-area: card }
.stage { grid-area: stage }
.controls { grid-area: controls; display: grid; gap: 0.7rem; align-content: start }

.panel {
  padding: 0.7rem 0.9rem;
  border: 1px solid var(--edge);
  border-radius: 16px;
  background: var(--paper);
  box-shadow: 0 2px 10px rgb(60 30 0 / 0.06);
}

/*
  Large. At 800px, the board has about as much room as the 23rem column beside it. That column needs
  nearly 32rem to show Drop under the longest advice, and 34rem leaves a little over. If the masthead,
  the card or the controls grow, so must that height.
*/
@media (min-width: 800px) and (height >= 34rem) {
  .kitchen {
    grid-template-areas: "stage ." "stage header" "stage card" "stage controls" "stage .";

    /* The 2rem is the padding above and below. */
    grid-template-columns: minmax(0, clamp(24rem, (100dvh - 2rem) * 0.85, 52rem)) 23rem;
    grid-template-rows: 0 auto auto auto 1fr;
    gap: 0.8rem 2rem;
    align-content: center;
    min-height: 100dvh;
    padding: 1rem;
  }

  .panel { padding: 1rem 1.2rem }

  .masthead { row-gap: 0.7rem }
  .masthead > img { width: 2.3rem }
  .masthead > h1 { font-size: 1.55rem }

  .recipe-card { gap: 0.55rem }
  .recipe-card hgroup { flex-flow: column }
  .recipe-card h2 { font-size: 1.8rem }

  .controls .dials { gap: 0.9rem }
  .controls .bottle { padding-block: 0.7rem }
}

/* In both other layouts the card gives up its frame, to leave room for the board and the controls together. */
@media (max-width: 799px), (height < 34rem) {
  .recipe-card { padding: 0 0.3rem; border: 0; background: none; box-shadow: none; font-size: 0.87rem; line-height: 1.35 }
  .controls { gap: 0.45rem; padding: 0.55rem 0.6rem }

  /* On its side. At 640px, the board of a window that's 360px tall just fits beside the controls. */
  @media (orientation: landscape) and (min-width: 640px) {
    .kitchen {
      grid-template-areas: "stage header" "stage card" "stage controls";

      /*
        The 1rem is the padding above and below. The 20.6rem keeps 20rem for the other column, which is
        as wide as the narrowest phone, and 0.6rem for the gap between them.
      */
      grid-template-columns: min((100svh - 1rem) * 0.84, 100% - 20.6rem) minmax(0, 26rem);
      grid-template-rows: auto auto 1fr;
      row-gap: 0.4rem;
      min-height: 100svh;
      padding-bottom: 0.5rem;
    }

    /* It sticks where the top padding first puts it. */
    .stage { position: sticky; top: 0.5rem; align-self: start }
    .controls { align-self: start }

    /* That column has no more room for these icons than a narrow phone has. */
    .masthead > nav svg { display: none }
  }
}
