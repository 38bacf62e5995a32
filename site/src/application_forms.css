.ticks { display: flex; flex-flow: row wrap; gap: 0.5rem }

.ticks label {
  padding: 0.6rem clamp(0.45rem, 2vw, 0.8rem);
  border: 1px solid var(--border);
  border-radius: var(--radius);
  cursor: pointer;
}

.ticks label:has(:checked) { border-color: var(--primary); background: var(--leaf-wash) }
.ticks :global(.field-error) { order: 1; flex-basis: 100% }
