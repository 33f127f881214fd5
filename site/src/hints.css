.hints { display: grid; justify-items: center; padding-top: 0.5rem; border-top: 1px dashed var(--edge) }
.hints button { min-height: 3rem }

.advice { display: grid; gap: 0.25rem; justify-items: center; text-align: center }
.advice b { display: block }

.hint {
  height: auto;
  padding-inline: 0.6rem;
  border: 1px solid var(--liquid-edge);
  background: var(--liquid);
  color: #2b2040;
  white-space: normal;
}
