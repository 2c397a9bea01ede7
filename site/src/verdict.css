.spent {
  grid-area: 2 / 1;
  z-index: 2;
  display: flex;
  flex-direction: column;
  align-items: center;
  justify-content: safe center;
  gap: 6px;
  min-height: 0;
  padding: 8px 12px;
  overflow: auto;
  background: rgb(13 11 18 / 0.88);
  text-align: center;
  animation: appear 0.3s;
}

@keyframes appear {
  from { opacity: 0; }
}

.spent h2 {
  font-size: clamp(1.2rem, 4vh, 1.9rem);
}

.spent > button {
  margin-top: 8px;
}

/* It's as tall as the controls that it stands in for, so that the views don't jump. */
.verdict {
  display: flex;
  align-items: center;
  gap: 12px;
  min-height: var(--controls-height);
  animation: appear 0.3s;
}

.findings {
  flex: 1;
  display: flex;
  flex-wrap: wrap;
  align-items: baseline;
  gap: 0 12px;
  line-height: 1.3;
}

header {
  flex: 1 0 100%;
  display: flex;
  flex-wrap: wrap;
  align-items: center;
  gap: 0 10px;
  font-size: clamp(1.05rem, 3.4vh, 1.5rem);
}

header h2 {
  font-size: inherit;
}

.choices {
  display: flex;
  gap: 8px;
}

p {
  margin: 0;
}

small {
  color: var(--faint);
}

.stars {
  color: #453d50;
  line-height: 1;
  letter-spacing: 0.08em;
  white-space: nowrap;
}

.is-earned {
  color: var(--brass);
}

@media (width < 600px) {
  .findings {
    font-size: 0.82rem;
  }

  header {
    font-size: 1rem;
  }

  .choices {
    flex-direction: column;
  }

  .choices button {
    height: 44px;
  }
}

@media (height < 660px) {
  .spent {
    gap: 2px;
    padding-block: 2px;
  }

  .spent > button {
    margin-top: 2px;
  }
}
