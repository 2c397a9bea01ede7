.verdict {
  grid-area: 2 / 1;
  z-index: 2;
  display: flex;
  flex-direction: column;
  align-items: center;
  justify-content: safe center;
  gap: 6px;
  min-height: 0;
  padding: 8px 12px;
  overflow: auto;
  background: rgb(13 11 18 / 0.88);
  text-align: center;
  animation: appear 0.3s;
}

@keyframes appear {
  from { opacity: 0; }
}

h2 {
  font-size: clamp(1.2rem, 4vh, 1.9rem);
}

p {
  margin: 0;
}

small {
  color: var(--faint);
}

.row, .verdict > button {
  justify-content: center;
  margin-top: 8px;
}

.stars {
  color: #453d50;
  line-height: 1;
  letter-spacing: 0.08em;
  white-space: nowrap;
}

.verdict > .stars {
  font-size: clamp(1.2rem, 4.5vh, 2.2rem);
}

.is-earned {
  color: var(--brass);
}

@media (height < 660px) {
  .verdict {
    gap: 2px;
    padding-block: 2px;
  }

  .row, .verdict > button {
    margin-top: 2px;
  }
}
