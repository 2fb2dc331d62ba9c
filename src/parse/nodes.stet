// The tree that a YAML document is parsed into.
import ./problems { Problem }
import ./tags { Tag }

// An alias shares its anchor's shape, so that aliases of aliases can't fill the memory. `key_line`
// is where a mapping's value has its key, and is the same as `line` for any other node. `misfit` is
// a tag that the value doesn't fit, which only matters if it's used.
internal data Node { line: Int, key_line: Int, shape: Frozen<Shape>, misfit: Tag? = none }

internal fn Node.new(line: Int, take shape: Shape) -> Node {
  Node { line, key_line: line, shape: Frozen.of(shape) }
}

internal fn Node.under_key(take self, key_line: Int) -> Node { Node { ..self, key_line } }

internal fn Node.field(self, key: Str) -> Node? {
  if @shape is :mapping(fields) { fields.get(key) } else { none }
}

internal fn Node.key(self) -> Text {
  match @shape {
    :plain(text) | :quoted(text) => text
    :sequence(_) | :mapping(_) => fail Problem { line: @line, message: "a key has to be text" }
  }
}

// Returns this node and all that are inside it, with aliases written out, unless there are more
// than `limit`. It stops as soon as it knows.
internal fn Node.all_nodes(self, limit: Int) -> List<Node>? {
  var nodes: List<Node> = [copy self], at = 0
  while nodes.size <= limit {
    shape = copy (nodes.get(at) else return nodes).shape
    match shape {
      :plain(_) | :quoted(_) => {}
      :sequence(items) => nodes.extend(items)
      :mapping(fields) => nodes += fields.values()
    }

    at += 1
  }

  none
}

// Only a plain scalar can stand for a number, a Boolean or null. A value that's left out is an
// empty plain scalar, and one that begins with | or > counts as quoted. A tag overrides that.
internal type Shape = plain(Text) | quoted(Text) | sequence(List<Node>) | mapping(Map<Text, Node>)
