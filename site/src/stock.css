p {
  margin: 0;
}

.stock {
  display: flex;
  align-items: center;
  justify-content: space-between;
  color: var(--faint);
  font-size: 0.82rem;
}

.spent {
  grid-area: 2 / 1;
  z-index: 2;
  display: flex;
  flex-direction: column;
  align-items: center;
  justify-content: safe center;
  gap: 6px;
  min-height: 0;
  padding: 8px 12px;
  overflow: auto;
  background: rgb(13 11 18 / 0.88);
  text-align: center;
  animation: appear 0.3s;
}

.spent h2 {
  font-size: clamp(1.2rem, 4vh, 1.9rem);
}

.spent > button {
  margin-top: 8px;
}

@media (height < 660px) {
  .spent {
    gap: 2px;
    padding-block: 2px;
  }

  .spent > button {
    margin-top: 2px;
  }
}
