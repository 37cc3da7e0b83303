.shortlist {
  display: grid;
  gap: 0.3rem;
}

label {
  display: flex;
  align-items: center;
  gap: 0.6rem;
  padding: 0.3rem 0.6rem;
  border: 1px solid var(--input);
  border-radius: 6px;
  background: var(--paper);
  line-height: 1.25;
  cursor: pointer;
}

label:hover,
label:has(:checked) {
  border-color: var(--ours);
}

label:has(:checked) {
  background: var(--ours-soft);
}
