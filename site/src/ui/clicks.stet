// Keeps a double click from doing something twice.

// By a double click's second half, something else may have come under the pointer.
pub fn once(click: PointerEvent, act: fn()) {
  if click.click_count <= 1 { act() }
}
