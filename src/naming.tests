fn name_and_title(naming: Naming, take lines: List<Text>) -> List<Text?> {
  whole = Label { lines }
  [naming.key(whole, :name), naming.key(whole, :title)]
}

test "the name is one line, commas and all, and the rest is the title" {
  lines: List<Text> = ["Fox, Ann", "V.P.", "Sales"]
  expect name_and_title(:first, lines) == ["fox ann", "vp sales"]
  expect name_and_title(:last, lines) == ["sales", "fox ann vp"]
}

test "a label of one line divides at its first or last comma" {
  expect name_and_title(:first, ["Ann, VP,Sales"]) == ["ann", "vp sales"]
  expect name_and_title(:last, ["VP,Sales, Ann"]) == ["ann", "vp sales"]
  expect name_and_title(each(Naming.all), ["Ann - CFO"]) == [none, none]
}

test "a vacancy has no name, and a part with no words is no part" {
  expect name_and_title(:first, [each("Vacant", "(OPEN)", "T.B.D.", "?"), "CFO"]) == [none, "cfo"]
  expect name_and_title(:first, ["Ann,"]) == ["ann", none]
  expect name_and_title(:first, ["Al Open", "TBD"]) == ["al open", "tbd"]

  (buyer, clerk) = (Label { lines: ["Vacant, Buyer"] }, Label { lines: ["Vacant, Clerk"] })
  expect not Naming.first.shares(buyer, clerk, each(Field.all))
}
