fn Node.shown(self) -> Text {
  match @shape {
    :plain(text) => "<{text}>"
    :quoted(text) => "'{text}'"
    :sequence(items) => "[" + items.map(item => item.shown()).join(" ") + "]"
    :mapping(fields) => "(" + fields.map((key, value) => "{key}={value.shown()}").join(" ") + ")"
  }
}

// Shows the tree, or the problem and its line.
fn parsed(text: [u8]) -> Text {
  parse(text).shown() catch problem { "{problem.line}: {problem.message}" }
}

test "mappings and lists nest by their indentation" {
  expect parsed("a:\n  b: 1\n  c:\n    - x\n    - y\nd: 2") == "(a=(b=<1> c=[<x> <y>]) d=<2>)"
  expect parsed("a:\n- x\n- y\nb: 1\n") == "(a=[<x> <y>] b=<1>)"
  expect parsed("- a: 1\n  b: 2\n- - x\n  - y\n-\n  z") == "[(a=<1> b=<2>) [<x> <y>] <z>]"
}

test "a value may be left out" {
  expect parsed("") == "<>"
  expect parsed("a:\nb:\n  -\n  - x\nc:") == "(a=<> b=[<> <x>] c=<>)"
}

test "a plain scalar ends at a comment, and may go on for several lines" {
  expect parsed("# top\na: b#c http://d -e # note\n  # more\nf g : é")
    == "(a=<b#c http://d -e> f g=<é>)"
  expect parsed("a: one\n  two\n\n  - three\nb: 1") == "(a=<one two\n- three> b=<1>)"
}

test "a tab may follow the indentation of a scalar's next line" {
  expect parsed("if: a &&\n  \tb") == "(if=<a && b>)"
}

test "after enough spaces, any blanks may come before a value, but no tab before a key or a dash" (
  is_tab: List<Bool>,
) {
  blanks = " " + is_tab.map(tab => if tab { "\t" } else { " " }).join("")
  for (start, rest) in [
    ("", "x"),
    ("", "'x'"),
    ("", "[x]"),
    ("x", "y"),
    ("'x", "y'"),
    ("[x,", "y]"),
  ] {
    expect parsed("a: {start}\n{blanks}{rest}") == parsed("a: {start} {rest}")
  }

  for line in ["b: 1", "- b"] {
    expect (parsed("a:\n{blanks}{line}") == "2: a tab can't be used to indent") == is_tab.has(true)
  }
}

test "document markers, a byte-order mark and CR LF are accepted" {
  expect parsed("\u{feff}%YAML 1.2\r\n---\r\na: 1\r\n...\r\n") == "(a=<1>)"
  expect parsed("a: 1\rb: 2\r\nc") == "3: expected a key and a colon"
}

test "a mistake is reported with its line" {
  expect parsed("a: 1\nb\n") == "2: expected a key and a colon"
  expect parsed("a: 1\n\na: 2") == "3: the key \"a\" is used twice"
  expect parsed("a:\n\tb: 1") == "2: a tab can't be used to indent"
  expect parsed("a:\n    b: 1\n  c: 2") == "3: {misaligned}"
  expect parsed("- a\nb: 1") == "2: {misaligned}"
  expect parsed("a: 1\n  b: 2").starts_with("2: unexpected colon")
  expect parsed("a: - b") == "1: expected a value"
  expect parsed("a: 1\n---\nb: 2") == "2: a file can hold only one document"
  expect parsed(concat(["a: 1\nb: ", [0xff]])) == "2: this isn't UTF-8"
  expect parsed("- ".repeat(100_000)) == "1: this is nested too deeply"
}

test "quoted scalars have escapes, and may go on for several lines" {
  expect parsed(`"a b" : 'it''s # \n'`) == `(a b='it's # \n')`
  expect parsed(`"\t\"\x41\u00e9\ud83d\ude00\U0001F600"`) == "'\t\"Aé😀😀'"
  expect parsed("a: \"one \n  two\n\n  thr\\\n  ee\"") == "(a='one two\nthree')"
  expect parsed(`"\0\a\b\n\v\f\r\e\ \/\\\N\_\L\P"`)
    == "'\u{0}\u{7}\u{8}\n\u{b}\u{c}\r\u{1b} /\\\u{85}\u{a0}\u{2028}\u{2029}'"
  expect parsed(`a: "\q"`) == "1: this isn't a valid escape"
  expect parsed(`a: "b" c`) == "1: unexpected text after a value"
}

test "a quote that's left open is reported where it began" {
  expect parsed("a: 1\nb: 'x\nc: 2\n") == "2: this quote isn't closed"
  expect parsed("a: 1\nb: 'x\nc: 'y'\n") == "2: this quote isn't closed until line 3"
}

test "nothing in a block scalar is taken for YAML" {
  expect parsed("run: | # note\n  a: [\n\n   # b\t\n\nc: 1") == "(run='a: [\n\n # b\t\n' c=<1>)"
  expect parsed("- >-\n  a\n  b\n\n  c\n   d\n  e\n- |+\n  f\n\n- |\n")
    == "['a b\nc\n d\ne' 'f\n\n' '']"
  expect parsed("a: |2\n    b\n  c") == "(a='  b\nc')"
  expect parsed("a: | b") == "1: the text after | or > goes on the next line"
}

test "lists and mappings can be written in brackets and braces" {
  expect parsed(`a: [x, 'y', [], {b: 1, "c":2, d, e: }, f: g, h:i,]`)
    == "(a=[<x> 'y' [] (b=<1> c=<2> d=<> e=<>) (f=<g>) <h:i>])"
  expect parsed("a: [ # note\n  one\n  two,\n  three\n]\nb: 1") == "(a=[<one two> <three>] b=<1>)"
  expect parsed("a: [x,, y]") == "1: expected a value"
  expect parsed("a: \{b: 1, b: 2}") == "1: the key \"b\" is used twice"
  expect parsed("a: \{\{b}}") == "1: a key has to be text"
  expect parsed("[".repeat(100_000)) == "1: this is nested too deeply"
}

test "a bracket that's left open is reported where it began" {
  expect parsed("a: 1\nb: [x, y\n") == "2: expected a comma or ] before the end"
  expect parsed("a: [x, y\nb: [z]\nc: 1\n") == "1: expected a comma or ] on line 2"
}

test "an alias stands for what its anchor marks" {
  expect parsed("a: &x [&y 1, *y]\nb: *x") == "(a=[<1> <1>] b=[<1> <1>])"
  expect parsed("a: &x\n- 1\nb: &y\n  c: *x\nd: *y") == "(a=[<1>] b=(c=[<1>]) d=(c=[<1>]))"
  expect parsed("a: 1\nb: &x [*x]") == "2: there's no anchor named x above"
}

test "a mapping's own fields win over those that it merges" {
  expect parsed("- &x \{a: 1, b: 2}\n- <<: *x\n  b: 3") == "[(a=<1> b=<2>) (b=<3> a=<1>)]"
  expect parsed(`{<<: [{a: 1}, {a: 2, b: 3, c: 4}], c: 5}`) == "(c=<5> a=<1> b=<3>)"
  expect parsed("<<: 1") == "1: only a mapping can be merged"
}

test "only YAML's own tags are known" {
  expect parsed("[!!str 3.10, !!int 4]") == "['3.10' <4>]"
  expect parsed("if: !cancelled()").starts_with("1: !cancelled() isn't a known tag")
}

test "aliases of aliases take no room" {
  var text = "a0: &a0 [x, x]\n"
  for n in 1..100 { text += "a{n}: &a{n} [*a{n - 1}, *a{n - 1}]\n" }
  expect parse(text).shape is :mapping(fields) and fields.size == 100
}

table Piece  | text: Str {
  key        | "a: "
  word       | "é"
  dash       | "- "
  line       | "\n"
  indent     | "  "
  tab        | "\t"
  colon      | ":"
  open_list  | "["
  close_list | "]"
  open_map   | "\{"
  close_map  | "}"
  comma      | ","
  hash       | "#"
  single     | "'"
  double     | "\""
  slash      | "\\"
  literal    | "|"
  folded     | ">+2"
  marker     | "---"
  anchor     | "&x "
  alias      | "*x"
  tag        | "!!str "
  merge      | "<<: "
}

test "any text gives a tree, or a problem on one of its lines" (pieces: List<Piece>) {
  text = pieces.map(piece => piece.text).join("")
  _ = parse(text) catch problem {
    expect 1 <= problem.line <= text.count("\n") + 1
    return
  }
}
