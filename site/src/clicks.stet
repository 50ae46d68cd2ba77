// A guard for a button that can erase kept play.

// Takes a double click as one request. If its first half catches up, its second mustn't erase what
// that brought, which the player hasn't had time to see.
pub fn once_only(click: PointerEvent, request: fn()) {
  if click.click_count <= 1 { request() }
}
