// The values that an axis can take, in a form that doesn't depend on how a file spells them.
pub module

import json

// `text` is different for different values. `fields` is empty unless the value is a mapping, and
// then it has one entry for each field at any depth, such as "env debug: true".
pub type Value { pub readonly text: Text, fields: List<Text> = [] }

Value is Equal
Value is Ordered

const word_bytes = ascii_set_where(c => c.is_letter() or c.is_digit() or "-_.+/@".has(c))

// Quotes any text that could be confused with the punctuation around it.
pub fn quote_if_needed(text: Str) -> Text {
  is_word = not text.is_empty() and text.bytes.all(byte => word_bytes.has(byte))
  if is_word { text } else { json.quote(text) }
}

pub fn scalar(text: Str) -> Value { Value { text: quote_if_needed(text) } }

pub fn sequence(items: [Value]) -> Value {
  Value { text: "[" + items.map(item => item.text).join(", ") + "]" }
}

pub fn mapping(entries: [(Text, Value)]) -> Value {
  var parts = List<Text>(), fields = List<Text>()
  for (key, value) in entries.sorted() {
    name = quote_if_needed(key)
    parts.push("{name}: {value.text}")

    // The space can't be in an unquoted name, so the key "a b" differs from b inside a.
    for field in value.fields { fields.push("{name} {field}") }
    if value.fields.is_empty() { fields.push("{name}: {value.text}") }
  }

  Value { text: "\{" + parts.join(", ") + "}", fields }
}

// Returns whether an exclude entry that has `pattern` for an axis matches this value. A mapping
// only has to have the fields that the pattern names.
pub fn Value.fits(self, pattern: Value) -> Bool {
  claim if self == pattern { result }

  // Any other value only fits a mapping, and then just if it has all of that mapping's fields.
  claim if self != pattern {
    result == (pattern.fields.size > 0 and every field in pattern.fields { @fields.has(field) })
  }

  self == pattern
    or (not pattern.fields.is_empty() and pattern.fields.all(field => @fields.has(field)))
}
