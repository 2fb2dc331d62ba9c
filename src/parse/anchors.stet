// The nodes that a document's anchors have marked so far, which its aliases stand for.
import ./nodes { Node }

// `number` counts the anchors in the order that they're written.
internal type Anchor { name: Text, number: Int }

type Mark { number: Int, node: Node }

internal type Anchors { count: Int = 0, by_name: Map<Text, Mark> = Map() }

internal fn Anchors.new() -> Anchors { Anchors {} }

// Numbers an anchor that has just been read. It marks nothing until its value has been read too.
internal fn Anchors.begin(edit self, take name: Text) -> Anchor {
  @count += 1
  Anchor { name, number: @count }
}

// A name belongs to the last anchor that's written with it. That one may be inside this node, and
// so have been marked first.
internal fn Anchors.mark(edit self, anchor: Anchor, node: Node) {
  is_taken = @by_name.get(anchor.name) is some(other) and other.number > anchor.number
  if not is_taken { @by_name[anchor.name] = Mark { number: anchor.number, node } }
}

internal fn Anchors.get(self, name: Str) -> read Node? { @by_name.get(name)?.node }
