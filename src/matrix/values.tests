fn node(version: Str, debug: Str) -> Value {
  mapping([("version", scalar(version)), ("env", mapping([("debug", scalar(debug))]))])
}

test "only a plain word is shown without quotes" {
  expect scalar("gcc-13.2").text == "gcc-13.2"
  expect scalar("a b").text == `"a b"`
  expect scalar("").text == `""`
  expect sequence([scalar("a"), scalar("b")]) != sequence([scalar("a, b")])
  expect sequence([scalar("a")]) != scalar("[a]")
}

test "the order of a mapping's fields doesn't matter, but that of a list's items does" {
  (a, b) = (scalar("a"), scalar("b"))
  expect mapping([("x", a), ("y", b)]) == mapping([("y", b), ("x", a)])
  expect sequence([a, b]) != sequence([b, a])
  expect node("20", "true").text == `{env: {debug: true}, version: 20}`
}

test "a pattern matches a mapping that has all of its fields" {
  value = node("20", "true")
  expect value.fits(mapping([("version", scalar("20"))]))
  expect value.fits(mapping([("env", mapping([("debug", scalar("true"))]))]))
  expect not value.fits(node("20", "false"))
  expect not value.fits(mapping([("debug", scalar("true"))]))
  expect not value.fits(mapping([("env debug", scalar("true"))]))
  expect not value.fits(scalar("20"))
  expect not scalar("20").fits(scalar("2"))
}

// The model keeps a value as a tree. Its words look like the punctuation in a Value's text.
table Word  | text: Str {
  a         | "a"
  b         | "b"
  spaced    | "a b"
  field     | "a: b"
  items     | "a, b"
  braces    | "\{}"
  in_quotes | `"a b"`
}

type Few<T> = List<T> where it.size <= 2

// A mapping has a value or none for each of these keys.
const keys = ["a", "b", "a b"]

type Leaf = word(Word) | list(Few<Word>)
type Inner = leaf(Leaf) | fields([Leaf?; 3])
type Tree = [Inner?; 3]

fn Leaf.value(self) -> Value {
  match self {
    :word(word) => scalar(word.text)
    :list(words) => sequence(words.map(word => scalar(word.text)))
  }
}

fn mapping_of<T>(slots: [T?], value_of: fn(T) -> Value) -> Value {
  var entries = List<(Text, Value)>()
  for at, slot in slots {
    if slot is some(item) { entries.push((copy keys[at], value_of(item))) }
  }

  mapping(entries)
}

fn Inner.value(self) -> Value {
  match self {
    :leaf(leaf) => leaf.value()
    :fields(slots) => mapping_of(slots, leaf => leaf.value())
  }
}

// An empty mapping names no field, so it only matches an empty one.
fn slots_fit<T>(slots: [T?], pattern: [T?], item_fits: fn(T, T) -> Bool) -> Bool {
  if pattern.all(slot => slot is none) { return slots.all(slot => slot is none) }
  [0, 1, 2].all(at => {
    wanted = pattern[at] else return true
    slots[at] is some(item) and item_fits(item, wanted)
  })
}

fn inner_fits(inner: Inner, pattern: Inner) -> Bool {
  if inner is :fields(slots) and pattern is :fields(wanted) {
    return slots_fit(slots, wanted, (a, b) => a == b)
  }

  inner == pattern
}

// A pattern that's drawn apart would seldom fit, so it's the tree with some fields changed.
type At = Int where 0 <= it <= 2
type Edit = remove(At) | remove_inside(At, At) | set(At, Inner)

test "values are equal, look alike and fit just when their trees do" (
  tree: Tree,
  edits: Few<Edit>,
) {
  var other = copy tree
  for step in edits {
    match step {
      :remove(at) => other[at] = none
      :remove_inside(at, inside) => if edit other[at] is some(:fields(slots)) {
        slots[inside] = none
      }
      :set(at, inner) => other[at] = inner
    }
  }

  value = mapping_of(tree, inner => inner.value())
  pattern = mapping_of(other, inner => inner.value())
  expect (value == pattern) == (tree == other) and (value.text == pattern.text) == (tree == other)
  expect value.fits(pattern) == slots_fit(tree, other, inner_fits)
  expect pattern.fits(value) == slots_fit(other, tree, inner_fits)
}
