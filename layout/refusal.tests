// The text is for the artist, who would take an id's number for a place in the reading order.
test "no refusal's text has a number in it" (reason: Refusal) {
  expect not "{reason}".bytes.any(byte => byte.is_digit())
}
