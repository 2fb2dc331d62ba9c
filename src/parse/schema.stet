// YAML 1.2's core schema, which says how numbers, Booleans and null are spelled. That gives the
// meaning of a scalar that's unquoted or tagged as one of those, and the tags that a scalar fits.

// Returns the text that a job would see. It's the same for every spelling of a number, so an
// unquoted 3.10 gives "3.1".
internal fn meaning(text: Str) -> Text {
  if is_null(text) { return "" }
  if is_bool(text) { return text.lower_ascii() }
  if whole_number(text) is some(number) { return "{number}" }

  // A float would round a very long whole number, and could make two of them equal.
  if text.to_float() is some(number) and text.find_in(float_marks) is not none { return "{number}" }
  text
}

const float_marks = ascii_set(".eE")

internal fn is_null(text: Str) -> Bool { text is "" | "~" | "null" | "Null" | "NULL" }

internal fn is_bool(text: Str) -> Bool {
  text is "true" | "True" | "TRUE" | "false" | "False" | "FALSE"
}

// This and `is_float` go by the spelling, however large the number is.
internal fn is_int(text: Str) -> Bool {
  (digits, radix) = prefixed_digits(text) else (unsigned(text), 10)
  not digits.is_empty() and digits.bytes.all(byte => byte.to_digit(radix) is not none)
}

internal fn is_float(text: Str) -> Bool {
  if unsigned(text) is ".inf" | ".Inf" | ".INF" or text is ".nan" | ".NaN" | ".NAN" { return true }
  _ = text.parse_float() catch reason { return reason is :too_large }
  true
}

fn unsigned(text: Str) -> Str { text.strip_prefix("-") else text.trim_prefix("+") }

// Returns the digits after a 0x or a 0o, and their radix.
fn prefixed_digits(text: Str) -> (Str, Int)? {
  if text.strip_prefix("0x") is some(digits) { return (digits, 16) }
  if text.strip_prefix("0o") is some(digits) { return (digits, 8) }
  none
}

fn whole_number(text: Str) -> Int? {
  (digits, radix) = prefixed_digits(text) else return text.to_int()
  Int.of(try digits.parse_digits(radix))
}

test "every spelling of a value means the same" {
  expect meaning(each("16", "+16", "016", "16.0", "0x10", "0o20", "1.6e1")) == "16"
  expect meaning("3.10") == "3.1" and meaning("True") == "true" and meaning("~") == ""
}

test "text that isn't a number, a Boolean or null means itself" {
  text = each("3.10.1", "18.x", "on", "no", "0x", "1_000", "123456789012345678901234567890")
  expect meaning(text) == text
}
