fn node(version: Str, debug: Str) -> Value {
  mapping([("version", scalar(version)), ("env", mapping([("debug", scalar(debug))]))])
}

test "only a plain word is shown without quotes" {
  expect scalar("gcc-13.2").text == "gcc-13.2"
  expect scalar("a b").text == `"a b"`
  expect scalar("").text == `""`
  expect sequence([scalar("a"), scalar("b")]) != sequence([scalar("a, b")])
  expect sequence([scalar("a")]) != scalar("[a]")
}

test "the order of a mapping's fields doesn't matter, but that of a list's items does" {
  (a, b) = (scalar("a"), scalar("b"))
  expect mapping([("x", a), ("y", b)]) == mapping([("y", b), ("x", a)])
  expect sequence([a, b]) != sequence([b, a])
  expect node("20", "true").text == `{env: {debug: true}, version: 20}`
}

test "a pattern matches a mapping that has all of its fields" {
  value = node("20", "true")
  expect value.fits(mapping([("version", scalar("20"))]))
  expect value.fits(mapping([("env", mapping([("debug", scalar("true"))]))]))
  expect not value.fits(node("20", "false"))
  expect not value.fits(mapping([("debug", scalar("true"))]))
  expect not value.fits(mapping([("env debug", scalar("true"))]))
  expect not value.fits(scalar("20"))
  expect not scalar("20").fits(scalar("2"))
}
