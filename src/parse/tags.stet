// YAML's own tags, and what each makes of a value.
import ./nodes { Node, Shape }
import ./problems { Problem }
import ./schema

internal type Tag = str | int | float | bool | null | seq | map

fn Tag.spelling(self) -> Text { "!!{@name}" }

internal fn written_as(text: Str) -> Tag? { Tag.all.first_where(tag => tag.spelling() == text) }

// A value that doesn't fit is only noted as a misfit, since that's no mistake outside a matrix.
internal fn Tag.apply_to(self, take node: Node) -> Node {
  if not fits(node.shape, self) { return Node { ..node, misfit: self } }

  match node.shape {
    :plain(text) | :quoted(text) => Node {
      ..node,
      shape: Frozen.of(if self is :str { :quoted(text) } else { :plain(text) }),
    }
    :sequence(_) | :mapping(_) => node
  }
}

fn fits(shape: Shape, tag: Tag) -> Bool {
  match shape {
    :sequence(_) => tag is :seq
    :mapping(_) => tag is :map
    :plain(text) | :quoted(text) => match tag {
      :str => true
      :int => schema.is_int(text)
      :float => schema.is_float(text)
      :bool => schema.is_bool(text)
      :null => schema.is_null(text)
      :seq | :map => false
    }
  }
}

// Fails at the first line where one of these nodes doesn't fit its tag.
internal fn refuse_misfits(used: [Node]) {
  misfits = used.filter_map(node => (node.line, try node.misfit))
  (line, tag) = misfits.min_by(each => each.0) else return
  fail Problem { line, message: "this value doesn't fit its tag {tag.spelling()}" }
}
