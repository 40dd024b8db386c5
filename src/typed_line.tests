// Returns the line that these keys leave, and all that they echoed.
fn type_keys(keys: Str) -> (TypedLine, Text) {
  var line = TypedLine.new(), shown = List<u8>()
  for key in keys.bytes {
    :echo(more) = line.press(key) else panic("no key here ends the line")
    shown.append(more)
  }

  (line, shown.utf8_lossy())
}

const rub_out = "\u{8} \u{8}"

test "an editing key erases whole characters, from the line and from the screen" {
  (typed, key, left, columns) = each(
    ("Zoë", each("\u{7f}", "\u{8}"), "Zo", 1),
    ("a字", "\u{7f}", "a", 2),
    ("", each("\u{7f}", "\u{15}", "\u{17}"), "", 0),
    ("Ann Lee-Noël. ", "\u{17}", "Ann Lee-", 6),
    ("Ann Lee", "\u{15}", "", 7),
  )

  (line, shown) = type_keys("{typed}{key}")
  expect line.bytes == left.bytes and shown == typed + rub_out.repeat(columns)
}

test "a control character stays in the line, and is echoed harmlessly" {
  (line, shown) = type_keys("a\u{0}\u{1b}[D")
  expect line.bytes == "a\u{0}\u{1b}[D".bytes and shown == "a^@^[[D"
}

test "Ctrl-D ends the input at the start of a line, or if it's pressed twice" {
  var line = type_keys(each("", "a\u{7f}", "Ann\u{4}")).0
  expect line.press(0x04) is :ended
  expect type_keys("An\u{4}x\u{15}n").0.bytes == "Ann".bytes
}

test "a line that has reached 4,095 bytes is too long until Ctrl-U starts it again" {
  expect not type_keys("x".repeat(4094)).0.is_too_long
  full = "x".repeat(4095)
  expect type_keys(full + each("", "\u{7f}", "\u{17}", "\u{4}\u{15}")).0.is_too_long
  expect not type_keys("{full}\u{15}x").0.is_too_long
}
