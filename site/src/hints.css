.hints {
  display: flex;
  flex-wrap: wrap;
  gap: 0.35rem;
  justify-content: center;
  padding-top: 0.6rem;
  border-top: 1px dashed var(--edge);
}

p { width: 100%; color: var(--muted-foreground); font-size: 0.85rem; text-align: center }

.hint { border: 1px solid var(--liquid-edge); background: var(--liquid); color: #2b2040 }
