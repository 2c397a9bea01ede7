small {
  display: block;
  color: var(--faint);
  font-size: 0.78rem;
}

p {
  margin: 0;
}

.chart {
  display: flex;
  align-items: center;
  gap: 4px 12px;
}

/* It's no taller than the heading beside it, so that the block doesn't jump as it comes and goes. */
.take-back {
  flex: none;
  height: 36px;
  padding-inline: 10px;
}

.wanted {
  min-width: 11.5rem;
  line-height: 1.2;
}

.wanted strong {
  font: 1.3rem var(--font-heading);
}

.shows-all {
  max-width: 42%;
}

.shows-all strong {
  display: block;
  font-size: 1rem;
}

ol {
  flex: 1;
  display: flex;
  gap: 3px;
  margin: 0;
  padding: 0;
  list-style: none;
  container-type: inline-size;
}

li {
  flex: 1;
  min-width: 0;
  margin: 0;
  color: var(--faint);
  font-size: min(0.68rem, 3.3cqi);
  text-align: center;
}

.swatch {
  display: block;
  height: 16px;
  margin: 3px 0;
  border-radius: 3px;
}

.is-wanted {
  color: var(--paper);
  font-weight: 700;
}

.is-wanted .swatch {
  outline: 2px solid var(--paper);
  outline-offset: 1px;
}

li[aria-current="true"] {
  background: linear-gradient(transparent 22px, var(--paper) 0);
  border-radius: 0 0 8px 8px;
  color: var(--night);
  font-weight: 700;
}

.controls {
  display: flex;
  align-items: center;
  gap: 8px 18px;
}

.push {
  flex: none;
  justify-content: start;
  gap: 12px;
  width: 13rem;
  height: 58px;
  padding: 0 18px;
  border: 0;
  background: var(--brass);
  box-shadow: 0 3px 0 #8a6226;
  color: #21160a;
  text-align: left;
  touch-action: none;
  user-select: none;
  -webkit-user-select: none;
}

.push small {
  color: inherit;
}

.push :global(svg) {
  width: 30px;
  height: 30px;
}

.aim-up:not(.is-pushing) :global(svg) {
  rotate: -35deg;
}

.aim-down:not(.is-pushing) :global(svg) {
  rotate: 35deg;
}

.is-pushing {
  translate: 0 3px;
  background: #ffd894;
  box-shadow: none;
}

.strain {
  flex: 0 1 9rem;
  min-width: 4rem;
}

[role="meter"] {
  height: 10px;
  overflow: hidden;
  border-radius: 5px;
  background: var(--rule);
}

[role="meter"] > div {
  height: 100%;
  background: var(--paper);
}

.is-high [role="meter"] > div {
  background: #ff5a4a;
}

[role="status"] {
  flex: 1;
  font: 1.1rem / 1.25 var(--font-heading);
}

.is-urgent {
  color: #ff9184;
}

@media (width < 600px) {
  .chart, .controls {
    flex-wrap: wrap;
  }

  .wanted {
    flex: 1;
    align-content: center;
    max-width: none;
    min-height: 2.5rem;
  }

  ol {
    flex-basis: 100%;
    order: 1;
    gap: 2px;
  }

  li {
    font-size: 0.6rem;
  }

  .strain {
    flex: 1;
  }

  /* It keeps room for two lines, so that the block doesn't jump as the words change. */
  [role="status"] {
    flex: 1 0 100%;
    order: -1;
    height: 2.5em;
    font-size: 1rem;
  }
}

@media (height < 500px) {
  .wanted small {
    display: none;
  }

  .push {
    height: 44px;
  }
}
