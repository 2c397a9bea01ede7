/* The row of tabs. All six stay whole, stars and all, at any width from 320 pixels.

   Width       Where the row is                      Each tab
   from 1100   beside the title                      full size, with its stars beside its name
   860-1099    beside the title                      full size, with its stars under its name
   720-859     its own row, or if short, beside it   the same
   600-719     its own row, or if short, beside it   the same, or if short, small
   540-599     its own row, or if short, beside it   small
   390-539     its own row                           small
   under 390   its own row                           smallest

   A short window is under 500 pixels high. style.css leaves room for the row above the bench. */
.shelf {
  /* The tabs are sized to fit one row. In a wider typeface they take two, and are never cut off. */
  flex-wrap: wrap;
  min-width: 0;
  gap: 0;
  margin: 0 auto 0 16px;

  /* Beside the title in a short window, with less room to spare. */
  @media (width >= 540px) and (height < 500px) {
    margin-left: 8px;
  }

  /* Its own row. */
  @media (width < 540px), (width < 860px) and (height >= 500px) {
    order: 1;
    width: 100%;
    margin: 0;
  }
}

/* Each size builds on the one before it. */
.shelf :global([role="tab"]) {
  /* A tab's focus ring is drawn inside it, so its name needs room on either side. */
  padding-inline: 10px;

  /* Stars under its name. */
  @media (width < 1100px) {
    flex-direction: column;
    justify-content: center;
    gap: 0;
    line-height: 1.15;
  }

  /* Small. */
  @media (width < 600px), (width < 720px) and (height < 500px) {
    flex: 1 0 auto;
    padding-inline: 5px;
    font-size: 0.8rem;
  }

  /* Smallest. "Your own" may take two lines, as the others do with their stars. */
  @media (width < 390px) {
    flex-basis: min-content;
    padding-inline: 3px;
    font-size: 0.75rem;
    white-space: normal;
  }
}

/* The stars on a tab, or on a design's button. */
.tally {
  color: var(--brass);
  font-size: 0.75rem;
  white-space: pre;

  @media (width < 390px) {
    font-size: 0.65rem;
  }
}

.designs {
  display: grid;
  grid-template-columns: repeat(2, minmax(0, 1fr));
  gap: 6px;
}

.designs button {
  flex-direction: column;
  gap: 0;
  min-height: 36px;
  padding: 0 6px;
  border: 1px solid var(--rule);
  background: none;
  color: inherit;
  font: 1rem / 1.1 var(--font-heading);
}

.designs button[aria-pressed="true"] {
  border-color: var(--brass);
  opacity: 1;
}

.designs .tool {
  flex-direction: row;
  gap: 4px;
  padding: 0;
  border-style: dashed;
  color: var(--faint);
  font: 0.82rem var(--font-sans);
}

.designs :not(.tool) + .tool {
  grid-column-start: 1;
}

.designs span {
  max-width: 100%;
  overflow: hidden;
  text-overflow: ellipsis;
}

.bare {
  flex: 1;
  display: flex;
  flex-direction: column;
  align-items: center;
  justify-content: center;
  gap: 16px;
  padding: 16px;
  border: 1px solid var(--rule);
  border-radius: 14px;
  text-align: center;
}

.bare h2 {
  font-size: clamp(1.6rem, 4vw, 2.6rem);
}

.bare p {
  max-width: 26rem;
  margin: 0;
  color: var(--faint);
}
