b {
  color: var(--channel, inherit);
  font-family: var(--font-hand);
  white-space: nowrap;
}
