.tally {
  color: var(--brass);
  font-size: 0.75rem;
  white-space: pre;
}

@media (width < 390px) {
  .tally {
    font-size: 0.65rem;
  }
}

.designs {
  display: grid;
  grid-template-columns: repeat(2, minmax(0, 1fr));
  gap: 6px;
}

.designs button {
  flex-direction: column;
  gap: 0;
  min-height: 36px;
  padding: 0 6px;
  border: 1px solid var(--rule);
  background: none;
  color: inherit;
  font: 1rem / 1.1 var(--font-heading);
}

.designs button[aria-pressed="true"] {
  border-color: var(--brass);
  opacity: 1;
}

.designs .tool {
  flex-direction: row;
  gap: 4px;
  padding: 0;
  border-style: dashed;
  color: var(--faint);
  font: 0.82rem var(--font-sans);
}

.designs :not(.tool) + .tool {
  grid-column-start: 1;
}

.designs span {
  max-width: 100%;
  overflow: hidden;
  text-overflow: ellipsis;
}

.bare {
  flex: 1;
  display: flex;
  flex-direction: column;
  align-items: center;
  justify-content: center;
  gap: 16px;
  padding: 16px;
  border: 1px solid var(--rule);
  border-radius: 14px;
  text-align: center;
}

.bare h2 {
  font-size: clamp(1.6rem, 4vw, 2.6rem);
}

.bare p {
  max-width: 26rem;
  margin: 0;
  color: var(--faint);
}
