// Redraws the lines with t for text, s for a solid stroke and d for a dotted one.
fn sketch(text: Str) -> Text {
  classify(Grid(text.lines())).rows.map(inks => inks.map(ink => letter(ink)).join("")).join("\n")
}

fn letter(ink: Ink) -> Text {
  match ink {
    :blank => " "
    :text => "t"
    :stroke(stroke) | :lone_v(stroke) => if stroke.style == :solid { "s" } else { "d" }
  }
}

test "punctuation in a name is text" {
  name = each(
    "J.-P. Roy",
    "V.P. - Sales",
    "C++ Lead",
    "R+D",
    "Sales + Ads",
    ".NET Lead",
    "Lead: Ops",
    "Lead : Ops",
    "Sales -",
    "A - B - C",
    "O'Neil, Jr.",
    "Ops/IT",
    "Smith v Jones",
    "a_b",
    "Ann · CFO",
    "V.P. + Counsel",
    "<vacant>",
    "<t.b.d.>",
    "Sr.-Level",
    "Asst.-V.P.",
  )
  expect sketch(name).chars.all(c => c is 't' | ' ')
}

test "lines may touch the names that they join" {
  expect sketch("Al---Bo") == "ttssstt"
  expect sketch("Al...Bo") == "ttdddtt"
  expect sketch("Jr.--+-Bo") == "tttsssstt"
  expect sketch("Al -- Bo") == "tt ss tt"
}

test "spaced dashes and dots are dotted" {
  expect sketch("Al - - - Bo") == "tt d d d tt"
  expect sketch("Al . . . Bo") == "tt d d d tt"
}

test "a corner or an arrowhead has the style of its line" {
  expect sketch("+..>\n:") == "dddd\nd"
  expect sketch("+..\n|\nv") == "sdd\ns\ns"
  expect sketch("┌┄┄\n┆") == "ddd\nd"
  expect sketch(".--\n|\n`--") == "sss\ns\nsss"
}
