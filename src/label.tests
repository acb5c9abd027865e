// The proofs about pairing take `key` on trust, so it's tested from both sides.

table Word     | plain: Str | fancy: Str {
  vp           | "vp"       | "V.P."
  ann          | "ann"      | "ANN"
  anna         | "anna"     | "Anna"
  a            | "a"        | "(A)"
  oneil        | "oneil"    | "O'Neil"
  zoe          | "zoe"      | "Zoe"
  zoe_accented | "zoë"      | "ZOE\u{308}"
  c            | "c"        | "C"
  c_plus       | "c++"      | "C++"
  c_sharp      | "c#"       | "C#"
  ampersand    | "&"        | "&"
  one          | "1"        | "1"
  eleven       | "11"       | "11"
}

table Gap  | text: Str {
  space    | " "
  comma    | ", "
  dash     | " - "
  slash    | "/"
  new_line | "\n"
}

type Words = List<(Word, Gap)> where it.size <= 4

fn fancy_label(words: Words) -> Label {
  text = words.map(((word, gap)) => "{word.fancy}{gap.text}").join("")
  Label { lines: text.lines().map(line => "{line}") }
}

test "a key is the label's words, however they're typed" (words: Words) {
  expect fancy_label(words).key() == words.map(((word, _)) => word.plain).join(" ")
}

fn is_vacant(text: Str) -> Bool {
  Label { lines: text.lines().map(line => "{line}") }.is_vacancy()
}

test "a line or a part that's just Vacant, Open or TBD makes a vacancy" {
  word = each("Vacant", "VACANT", "open", "TBD", "T.B.D.", "*Open*", "[vacant]")
  setting = each(
    "#",
    "(#)",
    "#\nRep",
    "Rep\n#",
    "Senior\n#\nRep",
    "Clerk (#)",
    "(#) Clerk",
    "# (Clerk)",
    "#, Porter",
    "Porter,#",
    "Rep, #, East",
    "Rep (East, #)",
    "Rep (East) (#)",
  )
  expect is_vacant(setting.replace("#", word))
}

test "other words beside it make a position that's filled" {
  expect not is_vacant(
    each(
      "Open Source Lead",
      "Di Roy\nVacant Property Officer",
      "Al Open",
      "Lead (Open Source)",
      "Opener",
      "Re-open",
      "Vacant - Porter",
      "Clerk [open]",
      "Vacant/Rep",
      "T B D",
      "Op\nen",
      "(,)",
    )
  )
}

test "no label without those words is a vacancy" (words: Words) {
  expect not fancy_label(words).is_vacancy()
}
