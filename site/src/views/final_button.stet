// A button for a step that can't be taken back. These appear in each other's places, so it ignores
// the second half of a double click.
pub view FinalButton(children: view(), on.press, ...button) {
  <button class="primary" on.click={if event.click_count <= 1 { on.press() }} ...>
    children()
  </button>
}
