.timeline { margin: 0; padding: 0 0 0 0.3rem; list-style: none }

li {
  position: relative;
  margin: 0;
  padding: 0 0 0.8rem 1.1rem;
  border-left: 2px solid var(--border);
  overflow-wrap: anywhere;
}

p { margin: 0 }
small { color: var(--muted-foreground) }
li:last-child { border-color: transparent }

li::before {
  content: "";
  position: absolute;
  top: 0.3rem;
  left: -7px;
  width: 12px;
  height: 12px;
  border-radius: 50% 0;
  background: var(--primary);
}
