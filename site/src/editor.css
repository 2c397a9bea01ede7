form {
  display: grid;
  grid-template: minmax(0, 1fr) auto / minmax(0, 1fr);
  gap: 0;
  max-width: 40rem;
  min-height: 0;
  margin: 0;
}

.fields {
  display: flex;
  flex-direction: column;
  gap: 10px;
  padding: max(12px, 20vh - 90px) 24px 8px 8px;
  overflow: auto;
}

.fields > * {
  flex: none;
}

.fields > button {
  align-self: start;
}

h2 {
  font-size: clamp(1.4rem, 4.5vh, 2.2rem);
}

p {
  margin: 0;
  color: var(--faint);
  font-size: 0.85rem;
}

.problem, .problem p {
  color: #ff9184;
}

.problem:empty {
  position: absolute;
}

.basics {
  display: grid;
  grid-template-columns: minmax(0, 3fr) minmax(0, 2fr);
  gap: 12px;
}

ol {
  display: grid;
  gap: 6px;
  margin: 0;
  padding: 0;
  list-style: none;
}

li {
  display: grid;
  grid-template-columns: 3.9rem minmax(0, 1fr) auto;
  align-items: center;
  gap: 4px 6px;
  margin: 0;
  font-size: 0.85rem;
}

.label {
  line-height: 1.15;
}

.label small {
  display: inline-block;
  color: var(--brass);
  font-size: 0.72rem;
}

li .problem {
  grid-column: 1 / -1;
}

.bands, .tools {
  display: flex;
  gap: 3px;
}

.band {
  flex: 1;
  position: relative;
  justify-content: center;
  min-width: 0;
  height: 38px;
  padding: 0;
  border: 0;
  background: none;
}

.band::after {
  display: none;
}

.band > :global(.swatch) {
  position: absolute;
  inset: 0;
  height: auto;
  margin: 0;
  border-radius: 6px;
}

.band > span:not(.swatch) {
  position: relative;
  min-width: 1.7em;
  border-radius: 1em;
  background: var(--night);
  color: var(--paper);
  font-size: 0.75rem;
  text-align: center;
}

.band[aria-invalid="true"] {
  box-shadow: 0 0 0 2px var(--night), 0 0 0 4px #ff5a4a;
  z-index: 1;
}

.band:focus-visible {
  outline: 2px solid var(--paper);
  outline-offset: 2px;
  z-index: 1;
}

.sample {
  width: 28px;
}

footer {
  display: flex;
  flex-wrap: wrap;
  justify-content: start;
  gap: 8px;
  margin: 0;
  padding: 10px 24px 12px 8px;
  border-top: 1px solid var(--rule);
}

.delete {
  margin-left: auto;
  color: #ff9184;
}

footer p {
  flex: 1 0 100%;
}

@media (width < 600px) {
  .fields, footer {
    padding: 8px 12px;
  }

  /* The bands get a line to themselves, so that each is broad enough for a finger. */
  li {
    grid-template-columns: minmax(0, 1fr) auto;
  }

  .bands {
    grid-area: 2 / 1 / auto / -1;
  }
}
