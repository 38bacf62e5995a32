.grids {
  display: grid;
  grid-template-columns: repeat(auto-fit, minmax(min(27rem, 100%), 1fr));
  gap: 1.25rem 2.5rem;
}

table { width: 100%; margin: 0; table-layout: fixed }
caption { caption-side: top; padding: 0; color: var(--foreground); font-size: 1rem; font-weight: 600; text-align: start }
tr, th, td { padding: 3px; border: 0; background: none }
th { color: var(--muted-foreground); font-size: 0.82rem; font-weight: 400; vertical-align: middle }
thead td { width: 3.75rem }
thead th { text-align: center }

.cell {
  --picture-width: 3.2rem;
  display: flex;
  align-items: center;
  justify-content: center;
  gap: 0.6rem;
  min-height: 4rem;
  border: 1px dashed var(--border);
  border-radius: var(--radius);
  color: var(--muted-foreground);
}

.cell p { line-height: 1.15 }
.cell strong { display: block; font-family: var(--font-heading); font-size: 1.45rem }
.ticked { border: 1px solid var(--primary); background: var(--leaf-wash); color: var(--foreground) }
.unticked { border-style: solid; background: var(--card) }
.unticked :global(svg) { filter: saturate(0.5); opacity: 0.55 }

@media (width < 32rem) {
  .cell { min-height: 3.4rem; text-align: center }
  .cell :global(svg) { display: none }
}
