const letters = "abcdefghijklmnopqrstuvwxyz"

table order_of(letter: Str) -> Order? {
  "a"  => Order.send(:left_ear)
  "d"  => Order.send(:right_ear)
  "s"  => Order.send(:horns)
  "w"  => Order.send(:tail)
  "e"  => Order.send(:peach)
  "p"  => Order.pause
  else => none
}

fn any_letter() -> Text { "{Char(letters[each(0..26)])}" }

fn place_of(letter: Str) -> Text { "Key{letter.upper_ascii()}" }

test "a key that types one of A to Z goes by that letter, wherever it is" {
  (typed, code) = (any_letter(), place_of(any_letter()))
  expect order_for(KeyEvent { key: typed, code }) == order_of(typed)
  expect order_for(KeyEvent { key: typed.upper_ascii(), code }) == order_of(typed)
  expect order_for(KeyEvent { key: typed, code: "Semicolon" }) == order_of(typed)
}

test "a key that types any other character goes by its place" (typed: Char) {
  if typed is 'a'..='z' | 'A'..='Z' | ' ' { return }
  for letter in letters.chars {
    expect order_for(KeyEvent { key: "{typed}", code: place_of("{letter}") })
      == order_of("{letter}")
  }

  expect order_for(KeyEvent { key: "{typed}", code: "Digit1" }) is none
}

test "so do Cyrillic, Greek, punctuation, an accent, and a key that types two letters" {
  (key, letter) = (each("ц", "Ц", "ς", ",", "é", "Dead", "لا"), any_letter())
  expect order_for(KeyEvent { key, code: place_of(letter) }) == order_of(letter)
}

test "a key with Ctrl, Alt or ⌘ is left to the browser" {
  letter = any_letter()
  event = KeyEvent { key: each(letter, "ц", "∑"), code: place_of(letter) }
  expect order_for(KeyEvent { ..event, ctrl: true }) is none
  expect order_for(KeyEvent { ..event, alt: true }) is none
  expect order_for(KeyEvent { ..event, meta: true }) is none
}

// Some layouts have the arrows on a layer of the letter keys.
test "an arrow, Space and Escape do their own jobs, even from a letter's place" {
  code = place_of(any_letter())
  expect order_for(KeyEvent { key: "ArrowLeft", code }) == Order.send(:left_ear)
  expect order_for(KeyEvent { key: " ", code }) == Order.leap
  expect order_for(KeyEvent { key: "Escape", code }) == Order.pause
}
