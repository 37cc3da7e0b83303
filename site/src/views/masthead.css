.masthead {
  display: flex;
  flex-wrap: wrap;
  align-items: center;
  justify-content: space-between;
  gap: 0.2rem 1.5rem;
  padding: 0.6rem var(--page-margin);
  border-bottom: 4px solid;
  border-image: linear-gradient(to right, #e23d28, #ffc247, #4fd0d8, #d2a0ff) 1;
  background: var(--vinyl);
}

h1 {
  font-size: min(1.7rem, 6.6vw);
}

h1 span {
  color: var(--gold);
}

ol {
  display: flex;
  gap: 1.5rem;
  margin: 0;
  padding: 0;
  list-style-position: inside;
}

li {
  margin: 0;
  color: var(--muted-foreground);
}

[aria-current="step"],
[aria-current="step"]::marker {
  color: var(--gold);
  font-weight: 700;
}

.alert {
  margin: 0;
}

@media (width < 58rem) {
  ol {
    display: none;
  }
}
