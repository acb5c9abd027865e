// The proofs about pairing take `key` on trust, so it's tested from both sides.

table Word     | plain: Str | fancy: Str {
  vp           | "vp"       | "V.P."
  ann          | "ann"      | "ANN"
  anna         | "anna"     | "Anna"
  a            | "a"        | "(A)"
  oneil        | "oneil"    | "O'Neil"
  zoe          | "zoe"      | "Zoe"
  zoe_accented | "zoë"      | "ZOE\u{308}"
  c            | "c"        | "C"
  c_plus       | "c++"      | "C++"
  c_sharp      | "c#"       | "C#"
  ampersand    | "&"        | "&"
  one          | "1"        | "1"
  eleven       | "11"       | "11"
}

table Gap  | text: Str {
  space    | " "
  comma    | ", "
  dash     | " - "
  slash    | "/"
  new_line | "\n"
}

type Words = List<(Word, Gap)> where it.size <= 4

fn fancy_label(words: Words) -> Label {
  text = words.map(((word, gap)) => "{word.fancy}{gap.text}").join("")
  Label { lines: text.lines().map(line => "{line}") }
}

test "a key is the label's words, however they're typed" (words: Words) {
  expect fancy_label(words).key() == words.map(((word, _)) => word.plain).join(" ")
}
