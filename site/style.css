@import "stet/look";
@import "./page_layout.css";

@palette { color: #7437b8 }

/* The colors and the type. Each view's own rules are in the .css file beside it. */
:root {
  --radius: 12px;
  --font-size: 15px;
  --font-heading: "Iowan Old Style", "Palatino Linotype", Palatino, Georgia, "Liberation Serif", serif;

  --wall: light-dark(#faf3e6, #1a1620);
  --grout: light-dark(#f0e5d0, #211c29);
  --paper: light-dark(#fffdf8, #292333);
  --edge: light-dark(#e2d3b8, #443b52);
  --board: light-dark(#2b2040, #332750);
  --wood: #c98f55;
  --gold: #f2b01e;

  --pink: #ff85ad;
  --magenta: #c72a9c;
  --purple: #6332ad;
  --blue: #2372dd;
  --green: #2fcfa5;
}

.pink { --juice: var(--pink); --on-juice: #4a0a22 }
.magenta { --juice: var(--magenta); --on-juice: #fff }
.purple { --juice: var(--purple); --on-juice: #fff }
.blue { --juice: var(--blue); --on-juice: #fff }
.green { --juice: var(--green); --on-juice: #04352a }

/* These colors are the puzzle itself, so a contrast theme mustn't replace them. */
.pink, .magenta, .purple, .blue, .green { forced-color-adjust: none }

.lemon { --liquid: #ffdf4f; --liquid-edge: #c79a00 }
.soda { --liquid: #d3f3ff; --liquid-edge: #4f9fbe }

h1, h2, h3 { font-family: var(--font-heading) }

/* Every box here spaces its own contents. */
:is(h1, h2, h3, p):not(dialog > *) { margin: 0 }

body {
  background:
    linear-gradient(var(--grout) 2px, transparent 0) center top / 72px 72px,
    linear-gradient(90deg, var(--grout) 2px, transparent 0) center top / 72px 72px,
    var(--wall);
}

.mishap { display: grid; gap: 1rem; width: min(26rem, 92%); margin: 20vh auto 0 }

@media (prefers-reduced-motion: reduce) {
  * { animation-duration: 0s !important; transition-duration: 0s !important }
}
