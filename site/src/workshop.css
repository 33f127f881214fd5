.layers { position: relative }

/* Each button fills its hole's share of the picture, and shows a ring in the middle. */
.socket {
  position: absolute;
  width: 7.1%;
  height: 10.2%;
  min-height: 0;
  padding: 0;
  background: none;
  cursor: pointer;
  translate: -50% -50%;
}

.socket::before {
  content: "";
  position: absolute;
  top: 50%;
  left: 14%;
  box-sizing: border-box;
  width: 72%;
  aspect-ratio: 1;
  translate: 0 -50%;
  border: 2px dotted #ffffff60;
  border-radius: 50%;

  /* The board behind it stays dark in every theme. */
  forced-color-adjust: none;
}

.socket:hover::before, .socket[aria-pressed="true"]::before { border: 2px solid #fff }

.tools { display: flex; flex-wrap: wrap; gap: 0.35rem; padding-top: 0.7rem; border-top: 1px dashed var(--edge) }
.tools button { flex: auto; gap: 0.3rem; padding-inline: 0.3rem; font-size: 0.88rem }
.tools [aria-pressed="true"] { background: var(--primary); color: var(--primary-foreground) }
