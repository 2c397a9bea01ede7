.panes {
  display: grid;
  grid-template-columns: repeat(2, minmax(0, 1fr));
  gap: 6px;
}

.panes button {
  justify-content: start;
  gap: 6px;
  padding: 0 8px;
  border: 1px solid var(--rule);
  background: var(--panel);
  color: inherit;
  font-size: 0.82rem;
  font-weight: 400;
}

.panes button[aria-pressed="true"] {
  border-color: var(--brass);
  opacity: 1;
}

.bands {
  flex: 0 0 10px;
  display: flex;
  overflow: hidden;
  border-radius: 3px;
}

.is-banded .bands {
  flex-grow: 1;
}

.panes .bands :global(.swatch) {
  flex: 1;
  height: 18px;
  margin: 0;
  border-radius: 0;
}

.earned {
  display: grid;
  line-height: 1;
}

small {
  color: var(--faint);
  font-size: 0.72rem;
}

.name {
  flex: 1;
  overflow: hidden;
  text-align: left;
  text-overflow: ellipsis;
}
