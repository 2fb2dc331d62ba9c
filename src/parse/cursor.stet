// A position in a YAML file, which knows its line and its column. To look ahead, move a copy.
import ./problems { Problem }

// `text` has only LF for its line breaks.
internal type Cursor { text: Str, at: Int = 0, line_start: Int = 0, internal line: Int = 1 }

const spaces = ascii_set(" \t")

internal fn Cursor.new(text: Str) -> Cursor { Cursor { text } }

internal fn Cursor.problem(self, message: Str) -> Problem { Problem { line: @line, message } }

internal fn Cursor.peek(self, ahead: Int = 0) -> u8? { @text.get(@at + ahead) }

internal fn Cursor.rest(self) -> [u8] { @text.bytes[@at..] }

internal fn Cursor.column(self) -> Int { @at - @line_start }

internal fn Cursor.is_at_line_end(self) -> Bool { @peek() is none | some('\n') }

internal fn Cursor.is_blank(self, ahead: Int = 0) -> Bool {
  @peek(ahead) is none | some(' ' | '\t' | '\n')
}

// Tests for punctuation that only counts when a blank follows it, such as a list's dash.
internal fn Cursor.is_at_mark(self, mark: Str) -> Bool {
  @rest().starts_with(mark) and @is_blank(mark.size)
}

internal fn Cursor.is_at_comment(self) -> Bool {
  @peek() == '#' and (@column() == 0 or @is_blank(-1))
}

internal fn Cursor.is_at_document_end(self) -> Bool {
  @peek() is none or (@column() == 0 and (@is_at_mark("---") or @is_at_mark("...")))
}

internal fn Cursor.is_first_on_line(self) -> Bool { @text.bytes.skip(@line_start, spaces) >= @at }

internal fn Cursor.advance(edit self) {
  require @peek() is not none

  is_line_break = @peek() == '\n'
  @at += 1
  if is_line_break {
    @line += 1
    @line_start = @at
  }
}

internal fn Cursor.advance_by(edit self, size: Int) {
  for _ in 0..size { @advance() }
}

internal fn Cursor.eat(edit self, byte: u8) -> Bool {
  if @peek() != byte { return false }
  @advance()
  true
}

// Consumes the text up to the first place where `stops` is true, or else to the end of the line.
// `stops` must only be true at an ASCII character.
internal fn Cursor.eat_until(edit self, stops: fn(Cursor) -> Bool) -> Text {
  start = @at
  while not @is_at_line_end() and not stops(self) { @at += 1 }
  @text[start..@at]
}

internal fn Cursor.eat_rest_of_line(edit self) -> Text { @eat_until(_ => false) }

internal fn Cursor.skip_spaces(edit self) { @at = @text.bytes.skip(@at, spaces) }

// Skips spaces, comments and line breaks.
internal fn Cursor.skip_to_token(edit self) {
  loop {
    @skip_spaces()
    if @is_at_comment() { _ = @eat_rest_of_line() }
    if not @eat('\n') { return }
  }
}

// Returns how far the token at the cursor is indented, or -1 if the document has ended.
internal fn Cursor.indent(self) -> Int {
  if @is_at_document_end() { return -1 }
  if @text.bytes[@line_start..@at].has('\t') { fail @problem("a tab can't be used to indent") }
  @column()
}

// Returns whether more than `parent` spaces begin the line. A value may have tabs after those.
internal fn Cursor.is_indented_beyond(self, parent: Int) -> Bool {
  not @is_at_document_end() and @text.bytes.skip(@line_start, " ") - @line_start > parent
}
