.crowd { display: flex; flex-wrap: wrap; align-items: center; gap: 0.2rem; padding-block: 0.5rem 0.2rem }
.crowd :global(svg) { display: block; width: 1.25rem; height: 1.25rem }
.rival { color: var(--primary-text) }
.rival :global(svg) { fill: currentColor }
.bystander { opacity: 0.3 }
.you { padding: 0.1rem 0.6rem; border-radius: 1rem; background: var(--primary); color: var(--primary-foreground); font-weight: 600 }
