@import "stet/look";

@palette { color: #d93a25; gray: warm }

:root {
  --font-heading: "Avenir Next Condensed", "Arial Narrow", "Liberation Sans Narrow",
    "Roboto Condensed", sans-serif-condensed, sans-serif;
  --font-hand: "Iowan Old Style", Georgia, "Liberation Serif", serif;
  --vinyl: #1d1a20;
  --recess: #0e0c10;
  --paper: light-dark(#fffdf7, #221e26);
  --page-margin: max(clamp(0.6rem, 2vw, 1.25rem), 50vw - 46rem);
  --undo-room: 0px;
  --message-room: 0px;
  --gold: #ffd45e;
  --ours: light-dark(#d93a25, #ff7a63);
  --ours-soft: light-dark(#fdeae2, #3a2320);
  scroll-padding-bottom: calc(var(--undo-room) + var(--message-room));
}

:root:has(.undo) {
  --undo-room: 3.5rem;
}

.channel-plays { --channel: light-dark(#0b7a86, #4fd0d8) }
.channel-sales { --channel: light-dark(#a86400, #ffc247) }
.channel-concerts { --channel: light-dark(#8a3fc0, #d2a0ff) }
.channel-lingering { --channel: light-dark(#d93a25, #ff7a63) }

.page {
  min-height: 100dvh;
  padding-bottom: calc(var(--undo-room) + var(--message-room));
  background: light-dark(#efe5d0, #100e12);
}

h3 {
  font: 700 0.9rem var(--font-sans);
}

h1,
.panel :is(h2, h3, p) {
  margin: 0;
}

small {
  color: var(--muted-foreground);
}

.sleeve {
  flex: none;
}

h1,
h2 {
  font-family: var(--font-heading);
  font-weight: 700;
  letter-spacing: 0.02em;
  text-transform: uppercase;
}

main {
  display: grid;
  align-items: start;
  gap: 1rem;
  padding: 1rem var(--page-margin) 2rem;
}

.workbench {
  grid-template-columns: 18rem minmax(0, 1fr) 25rem;
}

.briefed {
  grid-template-columns: 18rem minmax(0, 1fr);
}

@media (width < 75rem) {
  .workbench {
    grid-template-columns: 18rem minmax(0, 1fr);
  }

  .briefed {
    grid-template-columns: minmax(0, 1fr);
  }
}

@media (width < 48rem) {
  .workbench {
    grid-template-columns: minmax(0, 1fr);
  }
}

.panel {
  display: grid;
  grid-template-columns: minmax(0, 1fr);
  align-content: start;
  gap: 0.8rem;
  padding: 1rem;
  border-radius: 10px;
  background: var(--paper);
  box-shadow: 0 1px 2px #0002, 0 6px 18px #0001;
}

.panel > header {
  display: flex;
  flex-wrap: wrap;
  align-items: baseline;
  justify-content: space-between;
  gap: 0 1rem;
}

.panel > header h2 {
  font-size: 1.4rem;
}

.panel > header p {
  color: var(--muted-foreground);
  font-size: 0.85rem;
}

button.big {
  min-height: 2.9rem;
  font: 700 1.2rem var(--font-heading);
  letter-spacing: 0.04em;
  text-transform: uppercase;
}

/* Draws a bar in an element's background, with --filled of it in --bar-color. */
.filled-bar {
  --bar-ink: var(--bar-color);
  --bar: linear-gradient(
      var(--bar-direction, to right),
      var(--bar-ink) var(--filled),
      var(--bar-unfilled, var(--border)) var(--filled)
    )
    var(--bar-place, bottom / 100% 4px) no-repeat;
  background: var(--bar);
}

/* A contrast theme would take the gradient away. Opting out leaves the text to be colored too. */
@media (forced-colors: active) {
  .filled-bar {
    --bar-ink: Highlight;
    --foreground: CanvasText;
    --muted-foreground: CanvasText;
    forced-color-adjust: none;
    color: CanvasText;
  }
}

.edged-note {
  display: grid;
  gap: 0.4rem;
  padding: 0.55rem 0.7rem;
  border-left: 4px solid var(--ours);
  border-radius: 4px;
  background: var(--ours-soft);
}

.toasts {
  --toasts-inset: auto 0 calc(var(--undo-room) + 0.5rem) 0;
  margin-inline: auto;
}

.toast {
  background: var(--gold);
  color: var(--vinyl);
  font-weight: 600;
}

/* A message stays until the next move, so it has no buttons, and the page leaves room for it. */
.toast > :not(:first-child) {
  display: none;
}

:root:has(.toast) {
  --message-room: 4.5rem;
}

/* Here it keeps clear of the dialog's buttons, and of a phone's keyboard. */
dialog .toasts {
  --toasts-inset: 0.5rem 0 auto 0;
}

/* What was undone isn't worth covering a dialog for. */
dialog .toast[data-kind="info"] {
  display: none;
}

@keyframes stamp {
  from {
    scale: 1.4;
    opacity: 0;
  }
}

@media (prefers-reduced-motion: reduce) {
  * {
    animation: none !important;
    transition: none !important;
  }
}
