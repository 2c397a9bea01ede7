.panes {
  display: grid;
  grid-template-columns: repeat(2, minmax(0, 1fr));
  gap: 6px;
}

.panes button {
  justify-content: start;
  gap: 6px;
  padding: 0 8px;
  border: 1px solid var(--rule);
  background: var(--panel);
  color: inherit;
  font-size: 0.82rem;
  font-weight: 400;
}

.panes button[aria-pressed="true"] {
  border-color: var(--brass);
  opacity: 1;
}

.panes :global(.swatch) {
  flex: none;
  width: 10px;
  height: 18px;
}

.name {
  flex: 1;
  overflow: hidden;
  text-align: left;
  text-overflow: ellipsis;
}

.stock {
  display: flex;
  align-items: center;
  justify-content: space-between;
  color: var(--faint);
  font-size: 0.82rem;
}

p {
  margin: 0;
}
