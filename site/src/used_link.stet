// The notice for a link to a day that the player has already had.

pub view UsedLink(is_at_gate: Bool) {
  // A small window would otherwise scroll past it, to the heading or button that has `autofocus`.
  task take_focus {
    await next_draw()
    Window.focus("used-link")
  }

  <p id="used-link" class="alert warning" role="status" tabindex="-1">
    "You've already had this link's day, and it can't be worked again."
    if is_at_gate { " Opening the bridge deals different carts." }
  </p>
}
