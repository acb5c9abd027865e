import ./outline { from_outline }

fn given_by(text: Str, naming: Naming? = none) -> Known {
  current = from_outline("Ada/CEO(Ben/CFO Clerk Clerk Ben Vacant/Buyer Cook/Porter Di/Cook)")
  read(text, current, from_outline("Eve/CEO(Ben/COO Typist Typist)"), naming)
}

fn refusal(text: Str, naming: Naming? = none) -> Text {
  _ = given_by(text, naming) catch e { return "{e.line_number}: {e.message}" }
  "accepted"
}

test "a line pairs, removes or adds, however it's typed" {
  given = given_by("\u{feff}\r\nada, C.E.O.=>Eve / CEO\r\n \t\u{a0}\nBen => \n=> Ben COO")
  expect given.forward.map((one, other) => (one, other)) == [(0, some(0)), (4, none)]
  expect given.backward.map((other, one) => (other, one)) == [(0, some(0)), (1, none)]
  expect given_by("") == Known()
}

test "a line of any other form is refused" {
  line = each("Ben", "=>", " => ", "Ben -> Ben COO", "Ben => Ben COO => Eve CEO", "Ben =>=>")
  expect refusal("\n{line}") == `2: expected "OLD => NEW", "OLD =>" or "=> NEW"`
}

test "a side has to fit just one position in its own chart" {
  expect refusal("Ada => Eve CEO") == `1: "Ada" fits no position in the current chart`
  expect refusal("Ben => Ben") == `1: "Ben" fits no position in the proposed chart`
  expect refusal("Ben => ?") == `1: "?" fits no position in the proposed chart`
  expect refusal("Clerk =>").starts_with(`1: "Clerk" fits 2 positions in the current chart`)
  expect refusal("=> Typist").starts_with(`1: "Typist" fits 2 positions in the proposed chart`)
}

test "no position may be given again, even to say the same" {
  expect refusal("{each("Ben =>", "Ben => Ben COO")}\n{each("Ben =>", "Ben => Ben COO")}")
    == `2: "Ben" is a position in the current chart that an earlier line gives`
  expect refusal("{each("=> Ben COO", "Ben => Ben COO")}\nAda CEO => ben, coo")
    == `2: "ben, coo" is a position in the proposed chart that an earlier line gives`
}

test "with --names, a side that's no whole label may be a name or a title" {
  given = given_by("Ben => Ben\nCFO => Eve\nBuyer =>", :first)
  expect given.forward.map((one, other) => (one, other)) == [(4, some(1)), (1, some(0)), (5, none)]
  expect refusal("Vacant =>", :first) == `1: "Vacant" fits no position in the current chart`
  expect refusal("Cook =>", :first).starts_with(`1: "Cook" fits 2 positions`)
  expect refusal("Ada =>\nCEO =>", :first).ends_with("that an earlier line gives")
}
