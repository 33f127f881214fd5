.order {
  container-type: inline-size;
  display: grid;
  grid-template-columns: repeat(7, minmax(0, 1fr));
  margin: 0;
  padding: 0;
  list-style: none;
}

/* Each color is a tag that hangs from the shelf on a string. */
li {
  position: relative;
  display: grid;
  margin: 2cqw 4% 0;
  padding: 1.7cqw 0 1.4cqw;
  border-radius: 1.6cqw;
  background: var(--juice);
  color: var(--on-juice);
  font-size: max(2.4cqw, min(3cqw, 0.66rem));
  line-height: 1.3;
  text-align: center;
  white-space: nowrap;
}

li::before {
  content: "";
  position: absolute;
  inset: -2cqw calc(50% - 1px) 100%;
  background: var(--wood);
}

b { font-weight: 600 }
small { color: inherit; font-size: 0.9em }

.tick {
  position: absolute;
  top: -0.95em;
  right: -0.6cqw;
  display: grid;
  place-content: center;
  width: 1.5em;
  height: 1.5em;
  border-radius: 50%;
  background: #fff;
  color: #14713d;
  box-shadow: 0 1px 3px rgb(0 0 0 / 0.4);
  animation: pop 0.3s ease-out;
}

.tick :global(svg) { width: 1.05em; height: 1.05em; stroke-width: 4 }

@keyframes pop { from { scale: 0 } 70% { scale: 1.3 } }
