// Writes large texts.

// Returns "A0 A1 A2" and so on, for a pattern such as "A# ".
pub fn numbered(pattern: Str, count: Int) -> Text {
  var text = ""
  for n in 0..count { text.add(pattern.replace("#", "{n}")) }
  text
}

// Declares the objects A0, A1 and so on, on one layer, and the group G of all of them.
pub fn group_of(count: Int) -> Text {
  "layer {numbered("A# ", count)}\ngroup G = {numbered("A# ", count)}\n"
}
