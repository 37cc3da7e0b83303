// The button that moves the game on. One stage's can land where the last one's was, so the second
// half of a double click is ignored. Otherwise releasing the single could throw its results away.
pub view BigButton(children: view(), on.press, is_disabled: Bool = false) {
  <button class="primary" disabled={is_disabled} on.click={if event.click_count <= 1 { on.press() }}>
    children()
  </button>
}
