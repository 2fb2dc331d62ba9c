// Parses one YAML document into a tree that remembers its lines.
import ./anchors { Anchor, Anchors }
import ./cursor { Cursor }
import ./nodes { Node }
import ./problems { Problem }
import ./scalars { Context }
import ./tags { Tag }

fn left_out(line: Int) -> Node { Node(line, :plain("")) }

// What comes before a value. It decides whether a list or a mapping can start on the same line.
type Place = after_key | after_dash

internal const max_nesting = 1000  // This only keeps the stack from overflowing.

type Parser { input: Cursor, anchors: Anchors = Anchors() }

internal fn parse(contents: [u8]) -> Node {
  text = decode(contents)
  var parser = Parser { input: Cursor(text) }
  parser.document() catch TooDeep(_) { fail parser.input.problem("this is nested too deeply") }
}

// Returns the text with no byte-order mark, and with LF for every line break.
fn decode(contents: [u8]) -> Text {
  bytes = contents.replace("\r\n", "\n").replace("\r", "\n")
  var lines = List<Str>()
  for line in bytes.split('\n') {
    lines.push(line.utf8() else fail Problem { line: lines.size + 1, message: "this isn't UTF-8" })
  }

  lines.join("\n").trim_prefix("\u{feff}")
}

fn Parser.document(edit self) -> Node {
  @input.skip_to_token()
  while @input.peek() == '%' {
    _ = @input.eat_rest_of_line()
    @input.skip_to_token()
  }

  @skip_marker("---")
  root = @block_value(-1, :after_key)
  @input.skip_to_token()
  if not @input.is_at_document_end() { fail @input.problem(misaligned) }

  @skip_marker("...")
  @input.skip_to_token()
  if @input.peek() is not none { fail @input.problem("a file can hold only one document") }

  root
}

const misaligned = "this line doesn't line up with the list or mapping that it's in"

fn Parser.skip_marker(edit self, marker: Str) {
  if @input.column() == 0 and @input.is_at_mark(marker) { @input.advance_by(marker.size) }
}

// Reads a value that belongs to a list or a mapping which is indented by `parent`.
fn Parser.block_value(edit self, parent: Int, place: Place) -> Node {
  var properties = Properties {}
  node = @block_contents(parent, place, edit properties)
  @apply(properties, node)
}

// Reads that value as it's written, and adds what comes before it to `properties`.
fn Parser.block_contents(
  edit self,
  parent: Int,
  place: Place,
  edit properties: Properties,
) -> Node {
  max_depth max_nesting

  line = @input.line
  @input.skip_to_token()
  starts_line = @input.is_first_on_line() or @input.is_at_document_end()
  if starts_line and not @is_inside(parent, place) { return left_out(line) }

  if starts_line or (place is :after_dash and properties.is_empty()) {
    if @input.is_at_mark("-") { return @block_sequence() }
    if @is_at_key() { return @block_mapping() }
  }

  if @read_property(:block(parent), edit properties) {
    return @block_contents(parent, place, edit properties)
  }

  if scalars.starts_block(@input) {
    return Node(@input.line, :quoted(scalars.read_block(edit @input, parent)))
  }

  node = @inline_value(:block(parent))
  @end_line(node)
  node
}

// A list may be indented as far as its key, and anything else has to go further.
fn Parser.is_inside(self, parent: Int, place: Place) -> Bool {
  @input.is_indented_beyond(parent)
    or (@input.indent() == parent and place is :after_key and @input.is_at_mark("-"))
}

// Moves to the next line that has a token, and returns whether it's indented by `indent`.
fn Parser.continues_block(edit self, indent: Int) -> Bool {
  @input.skip_to_token()
  if @input.indent() > indent { fail @input.problem(misaligned) }
  @input.indent() == indent
}

fn Parser.block_sequence(edit self) -> Node {
  line = @input.line
  indent = @input.indent()
  var items = List<Node>()
  while @continues_block(indent) and @input.is_at_mark("-") {
    @input.advance()
    items.push(@block_value(indent, :after_dash))
  }

  Node(line, :sequence(items))
}

fn Parser.block_mapping(edit self) -> Node {
  line = @input.line
  indent = @input.indent()
  var fields = Map<Text, Node>()
  while @continues_block(indent) {
    key = read_key(edit @input) else fail @input.problem("expected a key and a colon")
    key_line = @input.line
    if fields.has(key) { fail repeated_key(key_line, key) }
    fields[key] = @block_value(indent, :after_key).under_key(key_line)
  }

  with_merges(line, fields)
}

fn repeated_key(line: Int, key: Str) -> Problem {
  Problem { line, message: "the key \"{key}\" is used twice" }
}

// Reads a key and its colon, which have to be on one line.
fn read_key(edit input: Cursor) -> Text? {
  line = input.line
  context = Context.block(input.column())
  key = if scalars.starts_quoted(input) {
    scalars.read_quoted(edit input)
  } else if scalars.starts_plain(input, context) {
    scalars.read_plain_line(edit input, context)
  } else {
    return none
  }

  input.skip_spaces()
  if input.line != line or not input.is_at_mark(":") { return none }

  input.advance()
  key
}

fn Parser.is_at_key(self) -> Bool {
  var ahead = @input
  read_key(edit ahead) is not none
}

fn Parser.inline_value(edit self, context: Context) -> Node {
  max_depth max_nesting

  line = @input.line
  var properties = Properties {}
  while @read_property(context, edit properties) { @input.skip_to_token() }
  if not properties.is_empty() { return @apply(properties, @flow_value_if_any()) }

  if @input.eat('*') { return @alias(context) }
  if @input.peek() == '[' { return @flow_sequence() }
  if @input.peek() == '{' { return @flow_mapping() }
  if scalars.starts_quoted(@input) { return Node(line, :quoted(scalars.read_quoted(edit @input))) }

  if not scalars.starts_plain(@input, context) { fail @input.problem("expected a value") }
  Node(line, :plain(scalars.read_plain(edit @input, context)))
}

// Only a comment may follow a value on its line.
fn Parser.end_line(edit self, value: Node) {
  @input.skip_spaces()
  if @input.is_at_line_end() or @input.is_at_comment() { return }

  // A quote that's left open runs on to the next one, so the mistake is where it began.
  if value.shape is :quoted(_) and value.line != @input.line {
    fail Problem { line: value.line, message: "this quote isn't closed until line {@input.line}" }
  }

  if @input.is_at_mark(":") {
    fail @input.problem("unexpected colon: check the indentation, or put the value in quotes")
  }

  fail @input.problem("unexpected text after a value")
}

// Moves to the next item between brackets and returns true, or else consumes `closer`. `opened_at`
// is the line of the opening bracket, which the cursor is at if this is the first item.
fn Parser.next_flow_item(edit self, closer: u8, opened_at: Int, is_first: Bool) -> Bool {
  if is_first { @input.advance() }
  @input.skip_to_token()
  is_separated = is_first or @input.eat(',')
  @input.skip_to_token()
  if @input.eat(closer) { return false }
  if is_separated and not @input.is_at_document_end() { return true }

  // A bracket that's left open swallows the next lines, so the mistake is likely where it began.
  place = if @input.is_at_document_end() { "before the end" } else { "on line {@input.line}" }
  fail Problem { line: opened_at, message: "expected a comma or {Char(closer)} {place}" }
}

fn Parser.flow_sequence(edit self) -> Node {
  line = @input.line
  var items = List<Node>()
  while @next_flow_item(']', line, is_first: items.is_empty()) {
    item = @inline_value(:flow)
    if @flow_field_value(item) is some(value) {
      items.push(with_merges(item.line, Map.of_pairs([(item.key(), value)])))
    } else {
      items.push(item)
    }
  }

  Node(line, :sequence(items))
}

fn Parser.flow_mapping(edit self) -> Node {
  line = @input.line
  var fields = Map<Text, Node>()
  while @next_flow_item('}', line, is_first: fields.is_empty()) {
    name = @inline_value(:flow)
    key = name.key()
    if fields.has(key) { fail repeated_key(name.line, key) }
    fields[key] = @flow_field_value(name) else left_out(name.line)
  }

  with_merges(line, fields)
}

// Reads a colon and the value after it, if a colon comes next on the line where `key` began.
fn Parser.flow_field_value(edit self, key: Node) -> Node? {
  @input.skip_spaces()
  if @input.line != key.line or not @input.eat(':') { return none }

  @input.skip_to_token()
  @flow_value_if_any().under_key(key.line)
}

fn Parser.flow_value_if_any(edit self) -> Node {
  if @input.peek() is none | some(',' | ']' | '}') { return left_out(@input.line) }
  @inline_value(:flow)
}

// What may come before a value, in any order, as in `&name !!str`.
type Properties { anchors: List<Anchor> = [], tags: List<Tag> = [] }

fn Properties.is_empty(self) -> Bool { @anchors.is_empty() and @tags.is_empty() }

fn Parser.read_name(edit self, context: Context) -> Text {
  name = @input.eat_until(here => scalars.is_separator(here, 0, context))
  if name.is_empty() { fail @input.problem("expected an anchor's name") }
  name
}

// Returns whether there was one to read.
fn Parser.read_property(edit self, context: Context, edit properties: Properties) -> Bool {
  if @input.eat('&') {
    name = @read_name(context)
    properties.anchors.push(@anchors.begin(name))
    return true
  }

  if @input.peek() != '!' { return false }
  written = @read_name(context)
  tag = tags.written_as(written)
    else fail @input.problem("{written} isn't a known tag: put text that begins with ! in quotes")
  properties.tags.push(tag)
  true
}

// An anchor marks the value with its tag, whichever came first.
fn Parser.apply(edit self, properties: Properties, take node: Node) -> Node {
  var tagged = node
  for tag in properties.tags { tagged = tag.apply_to(tagged) }
  for anchor in properties.anchors { @anchors.mark(anchor, tagged) }
  tagged
}

fn Parser.alias(edit self, context: Context) -> Node {
  name = @read_name(context)
  anchored = @anchors.get(name) else fail @input.problem("there's no anchor named {name} above")
  Node { ..anchored, line: @input.line, key_line: @input.line }
}

// Makes a mapping, in which the key `<<` stands for the fields of one or more other mappings.
fn with_merges(line: Int, take fields: Map<Text, Node>) -> Node {
  if fields.swap_remove("<<") is some(merged) {
    sources: List<Node> = if merged.shape is :sequence(items) { items } else { [copy merged] }
    for source in sources {
      :mapping(others) = source.shape
        else fail Problem { line: source.line, message: "only a mapping can be merged" }

      for key, value in others {
        if not fields.has(key) { fields[key] = value }
      }
    }
  }

  Node(line, :mapping(fields))
}
