// Reads YAML's scalars. `parent` is the indentation of the list or mapping that holds the scalar.
import ./cursor { Cursor }

const reserved = ascii_set("[]\{},#&*!|>'\"%@`")

internal fn starts_plain(input: Cursor) -> Bool {
  byte = input.peek() else return false
  if byte is '-' | '?' | ':' { not input.is_blank(1) } else { not reserved.has(byte) }
}

fn ends_plain(input: Cursor) -> Bool { input.is_at_mark(":") or input.is_at_comment() }

// Reads the part of an unquoted scalar that's on this line.
internal fn read_plain_line(edit input: Cursor) -> Text {
  input.eat_until(here => ends_plain(here)).trim_end()
}

// Consumes line breaks and the spaces around them, and returns what they stand for in a scalar:
// a space for a single break, and otherwise a break for each blank line.
fn fold_breaks(edit input: Cursor) -> Text {
  var breaks = 0
  while input.eat('\n') {
    breaks += 1
    input.skip_spaces()
  }

  if breaks == 1 { " " } else { "\n".repeat(breaks - 1) }
}

internal fn read_plain(edit input: Cursor, parent: Int) -> Text {
  var text = read_plain_line(edit input)
  while input.peek() == '\n' {
    var next = input
    separator = fold_breaks(edit next)
    if ends_plain(next) or next.indent() <= parent { break }

    input = next
    text += separator + read_plain_line(edit input)
  }

  text
}
