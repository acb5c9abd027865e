import ./matching
import ./outline { from_outline }
import ./plan { Steps, random_known, staffed_reorganization }
import ./seats_model

// The pairs whose labels differ, as "OLD=NEW".
fn followed(before: Str, after: Str, removed: Size? = none) -> Text {
  (current, proposed) = (from_outline(before), from_outline(after))
  var given = Known(), found = List<Text>()
  given.add(removed, none)
  for one, other in matching.pair_up(current, proposed, given, :first).forward {
    (was, now) = (current.positions[one].label, proposed.positions[other else continue].label)
    if was != now { found.push("{was.lines.join("/")}={now.lines.join("/")}") }
  }

  found.join(" ")
}

test "a title comes before a name, and a seat before anywhere else" {
  expect followed("T(A/x B/y)", "T(A/y B/x)") == "A/x=B/x B/y=A/y"
  expect followed("T(L(A/x) M)", "T(L M(A/y B/x))") == "A/x=B/x"
  expect followed("T(L(A/x) M)", "T(L(A/y) M(B/x))") == "A/x=A/y"
}

test "each pair may leave just one more on each side" {
  expect followed("T(A/x B/x)", "T(A/y C/x)") == "A/x=A/y B/x=C/x"
  expect followed("T(A/x B/x M)", "T(C/x M(A/y))") == "A/x=A/y B/x=C/x"
}

test "away from its seat, a title has to be the only one in the whole chart" {
  expect followed("T(L(A/x) M C/x)", "T(L M(B/x) C/x)") == ""
}

test "one who is removed competes for no seat, but counts in the whole chart" {
  expect followed("T(A/x B/x)", "T(C/x)", removed: 1) == "B/x=C/x"
  expect followed("T(A/x B/x M)", "T(M(C/x))", removed: 1) == ""
}

test "the tops are a seat, and their reports share seats only if they're paired" {
  expect followed("A/x(B/x C/y)", "D/x(E/x C/y)") == "A/x=D/x B/x=E/x"
  expect followed("A/y(B/x M(C/x))", "D/z(E/x M(C/x))") == ""
}

test "a seat is followed below a lookalike whose manager is relabeled" {
  expect followed("T(A/x(L(B/z)) C/y(L(D/z)))", "T(G/y(L(H/z)) E/x(L(F/z)))")
    == "A/x=E/x B/z=F/z C/y=G/y D/z=H/z"
}

test "after the given pairs and equal labels, the pairs are just the model's" (
  seed: u32,
  steps: Steps,
) {
  (before, after) = staffed_reorganization(seed, steps)
  (current, proposed) = (before.build(0), after.build(1))
  given = if each(false, true) { random_known(seed, before, after) } else { Known() }
  forward = matching.pair_up(current, proposed, given, :first).forward
  var start = copy forward
  for one, was in current.positions {
    now = proposed.positions[forward[one] else continue]
    if was.label != now.label and not given.forward.has(one) { start[one] = none }
  }

  expect forward == seats_model.completed(current, proposed, given, start)
}
