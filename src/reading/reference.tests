fn separated(text: Str) -> Text {
  (name, reference) = separate(text.lines().map(line => "{line}"))
  name.join("/") + if reference is some(found) { " {found.numbers}" } else { "" }
}

test "a reference is found beside, below or above a name" {
  text = each(
    "Cy (see page 2)",
    "Cy\n(p. 2)",
    "Cy\n(p.2)",
    "Cy, continued on page 2",
    "(from page 2)\nCy",
    "Cy\n(continued on\npage 2)",
    "Cy (see\npage 2)",
    "Cy - cont'd from page 2",
    "Cy [Page 2]",
  )
  expect separated(text) == "Cy [2]"
}

test "a reference needn't name just one page" {
  expect separated(each("Cy (cont.)\nCTO", "Cy\nCTO\nContinued", "Cy\nCTO (see next page)"))
    == "Cy/CTO []"
  expect separated("Cy (pages 2, 3 and 5)") == "Cy [2, 3, 5]"
}

test "a reference may stand alone" { expect separated("see page 2") == " [2]" }

test "names aren't mistaken for references" {
  name = each(
    "Larry\nPage",
    "Ann\nCont.",
    "Engineer (2)",
    "Head of Continued Care",
    "Lee (acting)",
    "P 2x",
    "P2",
  )
  expect separated(name) == name.replace("\n", "/")
  expect separated("Larry\nPage\n(see page 2)") == "Larry/Page [2]"
  expect separated("Ann\nTo\n(see page 2)") == "Ann/To [2]"
}

test "a grade stays in the label, whatever its letter and wherever it's typed" {
  letter = each("ABCDEFGHIJKLMNOPQRSTUVWXYZ".char_list())
  grade = "{letter}{each("4", "-4", "–4", "-3/4")}"
  name = each("Ann\n#", "#\nAnn", "Ann (#)", "Ann [#]", "Ann, #", "Ann - #").replace("#", grade)
  expect separated(name) == name.replace("\n", "/")
}

test "a label is the same with a reference after any of its parts, however that's set off" {
  name = each(
    "Cy#",
    "Cy#, CTO",
    "Cy# - CTO",
    "Cy# — CTO",
    "Cy# (CTO)",
    "Cy – CTO#",
    "Cy (CTO)#",
    "Cy#\nCTO",
    "Al\nCy#, CTO, East",
  )
  (words, numbers) = each(
    ("see page 2", "[2]"),
    ("p. 2", "[2]"),
    ("pages 2-4", "[2, 3, 4]"),
    ("pages 2 – 4", "[2, 3, 4]"),
    ("pages 2, 3 and 5", "[2, 3, 5]"),
    ("continued", "[]"),
  )
  mark = each(" (#)", " [#]", " - #", " – #", " — #").replace("#", words)
  expect separated(name.replace("#", mark))
    == "{name.replace("#", "").replace("\n", "/")} {numbers}"
}

test "a reference in mid-line leaves one divider, and a line may have several" {
  (text, wanted) = each(
    ("Cy (see page 2) CTO", "Cy CTO [2]"),
    ("Cy — (p. 2)", "Cy [2]"),
    ("Cy(p. 2)CTO", "Cy CTO [2]"),
    ("Cy, (p. 2), CTO", "Cy, CTO [2]"),
    ("(from page 2) - Cy", "Cy [2]"),
    ("Cy (CTO — see page 2)", "Cy (CTO) [2]"),
    ("Cy — see\npage 2", "Cy [2]"),
    ("Cy (continued), CTO (see page 2)", "Cy, CTO [2]"),
    ("Cy (P-4), CTO — Cont. (acting)", "Cy (P-4), CTO — Cont. (acting)"),
  )
  expect separated(text) == wanted
}
