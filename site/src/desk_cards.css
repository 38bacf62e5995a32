h3, p, .card > * { margin: 0 }
h3 { font-family: var(--font-heading); font-size: 1.3rem }

.candidate {
  display: grid;
  gap: 0.15rem;
  padding: 0.8rem 1rem;
  border-radius: var(--radius);
  background: var(--leaf-wash);
  overflow-wrap: anywhere;
}

.offer-form > button { align-self: end }
details { border: 0 }
