/* It's as tall as the controls that it stands in for, so that the views don't jump. */
.verdict {
  display: flex;
  align-items: center;
  gap: 12px;
  min-height: var(--controls-height);
  animation: appear 0.3s;
}

.findings {
  flex: 1;
  display: flex;
  flex-wrap: wrap;
  align-items: baseline;
  gap: 0 12px;
  line-height: 1.3;
}

header {
  flex: 1 0 100%;
  display: flex;
  flex-wrap: wrap;
  align-items: center;
  gap: 0 10px;
  font-size: clamp(1.05rem, 3.4vh, 1.5rem);
}

header h2 {
  font-size: inherit;
}

.choices {
  display: flex;
  gap: 8px;
}

p {
  margin: 0;
}

small {
  color: var(--faint);
}

@media (width < 600px) {
  .findings {
    font-size: 0.82rem;
  }

  header {
    font-size: 1rem;
  }

  .choices {
    flex-direction: column;
  }

  .choices button {
    height: 44px;
  }
}
