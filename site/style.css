@import "stet/look";

@palette { color: #7437b8 }

/* The colors and the page's frame. Each view's own rules are in the .css file beside it. */
:root {
  --radius: 12px;
  --font-size: 15px;
  --font-heading: "Iowan Old Style", "Palatino Linotype", Palatino, Georgia, "Liberation Serif", serif;

  --wall: light-dark(#faf3e6, #1a1620);
  --grout: light-dark(#f0e5d0, #211c29);
  --paper: light-dark(#fffdf8, #292333);
  --edge: light-dark(#e2d3b8, #443b52);
  --board: light-dark(#2b2040, #332750);
  --wood: #c98f55;
  --gold: #f2b01e;

  --pink: #ff85ad;
  --magenta: #c72a9c;
  --purple: #6332ad;
  --blue: #2372dd;
  --green: #2fcfa5;
}

.pink { --juice: var(--pink); --on-juice: #4a0a22 }
.magenta { --juice: var(--magenta); --on-juice: #fff }
.purple { --juice: var(--purple); --on-juice: #fff }
.blue { --juice: var(--blue); --on-juice: #fff }
.green { --juice: var(--green); --on-juice: #04352a }

/* These colors are the puzzle itself, so a contrast theme mustn't replace them. */
.pink, .magenta, .purple, .blue, .green { forced-color-adjust: none }

.lemon { --liquid: #ffdf4f; --liquid-edge: #c79a00 }
.soda { --liquid: #d3f3ff; --liquid-edge: #4f9fbe }

h1, h2, h3 { font-family: var(--font-heading) }

/* Every box here spaces its own contents. */
:is(h1, h2, h3, p):not(dialog > *) { margin: 0 }

body {
  background:
    linear-gradient(var(--grout) 2px, transparent 0) center top / 72px 72px,
    linear-gradient(90deg, var(--grout) 2px, transparent 0) center top / 72px 72px,
    var(--wall);
}

.kitchen {
  display: grid;
  grid-template-areas: "header" "card" "stage" "controls";
  grid-template-columns: minmax(0, 34rem);
  gap: 0.6rem;
  justify-content: center;
  padding: 0.5rem 0.6rem 1rem;

  > main { display: contents }
}

.masthead { grid-area: header }
.recipe-card { grid-area: card }
.stage { grid-area: stage }
.controls { grid-area: controls; display: grid; gap: 0.7rem; align-content: start }

.panel {
  padding: 0.7rem 0.9rem;
  border: 1px solid var(--edge);
  border-radius: 16px;
  background: var(--paper);
  box-shadow: 0 2px 10px rgb(60 30 0 / 0.06);
}

.mishap { display: grid; gap: 1rem; width: min(26rem, 92%); margin: 20vh auto 0 }

/* In a large window the board takes the full height, and everything else goes beside it. */
@media (min-width: 800px) and (height >= 34rem) {
  .kitchen {
    grid-template-areas: "stage ." "stage header" "stage card" "stage controls" "stage .";
    grid-template-columns: minmax(0, clamp(24rem, (100dvh - 2rem) * 0.85, 52rem)) 23rem;
    grid-template-rows: 0 auto auto auto 1fr;
    gap: 0.8rem 2rem;
    align-content: center;
    min-height: 100dvh;
    padding: 1rem;
  }

  .panel { padding: 1rem 1.2rem }
}

/* On a phone the card gives up its frame, to leave room for the board and the controls together. */
@media (max-width: 799px), (height < 34rem) {
  .recipe-card { padding: 0 0.3rem; border: 0; background: none; box-shadow: none; font-size: 0.87rem; line-height: 1.35 }
  .controls { gap: 0.45rem; padding: 0.55rem 0.6rem }
}

/* On a phone on its side the board fits the height, and stays put while the rest scrolls beside it. */
@media (orientation: landscape) and (min-width: 640px) and ((max-width: 799px) or (height < 34rem)) {
  .kitchen {
    grid-template-areas: "stage header" "stage card" "stage controls";
    grid-template-columns: min((100svh - 1rem) * 0.84, 100% - 20.6rem) minmax(0, 26rem);
    grid-template-rows: auto auto 1fr;
    row-gap: 0.4rem;
    min-height: 100svh;
    padding-bottom: 0.5rem;
  }

  .stage { position: sticky; top: 0.5rem; align-self: start }
  .controls { align-self: start }
}

@media (prefers-reduced-motion: reduce) {
  * { animation-duration: 0s !important; transition-duration: 0s !important }
}
