.stars {
  color: #453d50;
  line-height: 1;
  letter-spacing: 0.08em;
  white-space: nowrap;
}

.is-earned {
  color: var(--brass);
}
