.undo {
  position: fixed;
  inset: auto 0 0;
  z-index: 2;
  display: flex;
  align-items: center;
  justify-content: end;
  height: var(--undo-room);
  padding: 0 var(--page-margin);
  border-top: 1px solid var(--input);
  background: var(--vinyl);
}

button {
  min-height: 2.75rem;
  padding-inline: 1.2rem;
  border: 1px solid var(--input);
  font-weight: 700;
  touch-action: manipulation;
}

button:enabled {
  border-color: var(--gold);
  color: var(--gold);
}

/* On a small screen, the bar keeps a stray finger off whatever is under it. A wide one needs only
   a tab, between the desk and the notebook. */
@media (width >= 75rem) {
  .undo {
    width: fit-content;
    margin-inline: auto;
    padding: 0 0.4rem;
    border-radius: 10px 10px 0 0;
  }
}
