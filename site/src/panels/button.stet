// A button that hears each finger for itself. A browser makes a click only from a finger that's
// alone on the screen and keeps still.

// The click that may follow a finger's press mustn't count again, on this button or on one that
// has taken its place. Not every browser says that such a click came from a finger.
var is_click_spent = false

// A finger presses an instant button as it lands. It presses any other as it lifts, so that it can
// still scroll the paper that the button is on.
pub view Button(
  is_instant: Bool = false,
  disabled: Bool = false,
  on.press,
  children: view(),
  ...button,
) {
  // A finger can also lift from a button that came up under it, which is no press.
  var landed: Int? = none

  fn press_by_finger() {
    @is_click_spent = true
    if not disabled { on.press() }
  }

  <button
    ...
    disabled={disabled}
    on.pointerdown={
      @is_click_spent = false
      @landed = event.id
      if event.touch and is_instant { press_by_finger() }
    }
    on.pointerup={
      is_inside = 0.0 <= event.x <= event.width and 0.0 <= event.y <= event.height
      if event.touch and not is_instant and @landed == event.id and is_inside { press_by_finger() }
    }
    on.click={
      // A key's click has no pointer. A screen reader's is like a key's, or else like a mouse's.
      if event.click_count == 0 or not @is_click_spent { on.press() }
      @is_click_spent = false
    }
  >
    children()
  </button>
}
