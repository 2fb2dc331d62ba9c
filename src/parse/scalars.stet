// Reads YAML's scalars. `parent` is the indentation of the list or mapping that holds the scalar.
import scan
import ./cursor { Cursor }

// Where a scalar is: in an indented list or mapping, or else between brackets or braces.
internal type Context = block(parent: Int) | flow

const reserved = ascii_set("[]\{},#&*!|>'\"%@`")
const flow_marks = ascii_set("[]\{},")

// Returns whether the byte at `ahead` separates tokens.
internal fn is_separator(input: Cursor, ahead: Int, context: Context) -> Bool {
  input.is_blank(ahead)
    or (context is :flow and input.peek(ahead) is some(byte) and flow_marks.has(byte))
}

internal fn starts_plain(input: Cursor, context: Context) -> Bool {
  match input.peek() {
    none => false
    some('-') => not input.is_blank(1)
    some('?' | ':') => not is_separator(input, 1, context)
    some(byte) => not reserved.has(byte)
  }
}

fn ends_plain(input: Cursor, context: Context) -> Bool {
  byte = input.peek() else return true
  input.is_at_comment()
    or (byte == ':' and is_separator(input, 1, context))
    or (context is :flow and flow_marks.has(byte))
}

// Reads the part of an unquoted scalar that's on this line.
internal fn read_plain_line(edit input: Cursor, context: Context) -> Text {
  input.eat_until(here => ends_plain(here, context)).trim_end()
}

// A single line break in a scalar stands for a space, and several for one break less.
fn folded(breaks: Int) -> Text {
  if breaks == 1 { " " } else { "\n".repeat(breaks - 1) }
}

// Consumes line breaks and the spaces after them, and returns what they stand for.
fn fold_breaks(edit input: Cursor) -> Text {
  var breaks = 0
  while input.eat('\n') {
    breaks += 1
    input.skip_spaces()
  }

  folded(breaks)
}

internal fn read_plain(edit input: Cursor, context: Context) -> Text {
  var text = read_plain_line(edit input, context)
  while input.peek() == '\n' {
    var next = input
    separator = fold_breaks(edit next)
    if ends_plain(next, context) or next.is_at_document_end() { break }
    if context is :block(parent) and not next.is_indented_beyond(parent) { break }

    input = next
    text += separator + read_plain_line(edit input, context)
  }

  text
}

internal fn starts_quoted(input: Cursor) -> Bool { input.peek() is some('"' | '\'') }

internal fn read_quoted(edit input: Cursor) -> Text {
  unclosed = input.problem("this quote isn't closed")
  quote = input.peek() else panic("the cursor is at a quote")
  has_escapes = quote == '"'
  input.advance()

  var text = ""
  loop {
    piece = input.eat_until(here => here.peek() == quote or (has_escapes and here.peek() == '\\'))
    if input.is_at_line_end() {
      if input.peek() is none { fail unclosed }
      text += "{piece.trim_end()}{fold_breaks(edit input)}"
      if input.is_at_document_end() { fail unclosed }
    } else if input.peek() == '\\' {
      text += piece + read_escape(edit input)
    } else {
      input.advance()
      text += piece
      if has_escapes or not input.eat('\'') { return text }
      text += "'"
    }
  }
}

table escaped(letter: u8) -> Str? {
  '0'         => "\u{0}"
  'a'         => "\u{7}"
  'b'         => "\u{8}"
  't' or '\t' => "\t"
  'n'         => "\n"
  'v'         => "\u{b}"
  'f'         => "\u{c}"
  'r'         => "\r"
  'e'         => "\u{1b}"
  ' '         => " "
  '"'         => "\""
  '/'         => "/"
  '\\'        => "\\"
  'N'         => "\u{85}"
  '_'         => "\u{a0}"
  'L'         => "\u{2028}"
  'P'         => "\u{2029}"
  else        => none
}

// Reads a backslash and what follows it.
fn read_escape(edit input: Cursor) -> Text {
  invalid = input.problem("this isn't a valid escape")
  letter = input.peek(1) else fail invalid
  if letter == '\n' {
    input.advance()
    return fold_breaks(edit input).trim_prefix(" ")
  }

  if escaped(letter) is some(text) {
    input.advance_by(2)
    return text
  }

  decoded = match letter {
    'x' => hex_escape(input.rest(), 4)
    'u' => scan.unicode_escape(input.rest())
    'U' => hex_escape(input.rest(), 10)
    else => none
  }

  (character, size) = decoded else fail invalid
  input.advance_by(size)
  "{character}"
}

// `size` counts the backslash and the letter too.
fn hex_escape(text: [u8], size: Size) -> (Char, Size)? {
  code = try (try text.slice(2, size)).parse_digits(16)
  (try Char.of(try u32.of(code)), size)
}

// What becomes of the line breaks at the end of a block scalar.
type Ending = strip | clip | keep

data Header { is_folded: Bool, ending: Ending = :clip, extra_indent: Int? = none }

internal fn starts_block(input: Cursor) -> Bool { input.peek() is some('|' | '>') }

// Reads a scalar that begins with | or >, and stops at the end of its last line.
internal fn read_block(edit input: Cursor, parent: Int) -> Text {
  header = read_header(edit input)
  var indent = header.extra_indent.map(extra => max(parent, 0) + extra)
  var lines = List<Text>()
  loop {
    var next = input
    if not next.eat('\n') or next.is_at_document_end() { break }

    line = next.eat_rest_of_line()
    spaces = line.bytes.skip(0, " ")
    if spaces < line.size {
      if spaces <= parent or spaces < (indent else spaces) { break }
      indent = indent else spaces
    }

    lines.push(if indent is some(width) and width < line.size { line[width..] } else { "" })
    input = next
  }

  body_size = lines.find_last_where(line => not line.is_empty()).map(last => last + 1) else 0
  body = if header.is_folded { fold(lines[..body_size]) } else { lines[..body_size].join("\n") }

  // The last line's own break hasn't been consumed, and the file may end without one.
  last_break = if input.peek() == '\n' { 1 } else { 0 }
  final_breaks = if lines.is_empty() { 0 } else { lines.size - max(body_size, 1) + last_break }
  match header.ending {
    :strip => body
    :clip => if body_size > 0 and final_breaks > 0 { body + "\n" } else { body }
    :keep => body + "\n".repeat(final_breaks)
  }
}

fn read_header(edit input: Cursor) -> Header {
  var header = Header { is_folded: input.peek() == '>' }
  input.advance()
  loop {
    match input.peek() {
      some('-') if header.ending is :clip => header.ending = :strip
      some('+') if header.ending is :clip => header.ending = :keep
      some(digit) if digit is '1'..='9' and header.extra_indent is none => {
        header.extra_indent = Int(digit - '0')
      }
      else => break
    }

    input.advance()
  }

  input.skip_spaces()
  if input.is_at_comment() { _ = input.eat_rest_of_line() }
  if not input.is_at_line_end() {
    fail input.problem("the text after | or > goes on the next line")
  }

  header
}

// Joins lines as `>` does. The breaks around a line that's indented further are all kept.
fn fold(lines: [Text]) -> Text {
  var text = "", breaks = 0, can_join = false
  for line in lines {
    if line.is_empty() {
      breaks += 1
      continue
    }

    is_flush = not (line.starts_with(" ") or line.starts_with("\t"))
    text += if can_join and is_flush { folded(breaks) } else { "\n".repeat(breaks) }
    text += line
    breaks = 1
    can_join = is_flush
  }

  text
}
