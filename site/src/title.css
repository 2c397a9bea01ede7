ul {
  display: grid;
  gap: 12px;
  margin: 4px 0;
  padding: 0;
}

li {
  display: flex;
  gap: 14px;
  margin: 0;
  font-size: 0.98rem;
}

li :global(svg) {
  flex: none;
  width: 22px;
  height: 22px;
  color: var(--brass);
}

b {
  color: var(--paper);
  font-weight: 600;
}
