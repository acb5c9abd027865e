import ./outline { from_outline }

// Each position's counterpart, counting the names of an outline from 0.
fn counterparts(current: Str, proposed: Str) -> Text {
  pairs = pair_up(from_outline(current), from_outline(proposed))
  pairs.forward.map(other => if other is some(id) { "{id}" } else { "-" }).join(" ")
}

test "a label that's in each chart once is paired wherever it is" {
  expect counterparts("A(B(C) D)", "c(E(B) A)") == "3 2 0 -"
}

test "positions that share a label stay with their managers" {
  expect counterparts("A(B(E E) C(E))", "A(C(E) B(E))") == "0 3 4 - 1 2"
}

test "managers who share a label are known by their teams" {
  expect counterparts("A(L(X Y) L(Z W))", "A(L(Z))") == "0 - - - 1 2 -"
  expect counterparts("A(B(L(E) L(E E)) C)", "A(B(L(E)) C(L(E E)))") == "0 1 2 3 5 6 7 4"
}

test "two teams of lookalikes that move are kept apart" {
  expect counterparts("A(B(E E E) C(E E))", "A(X(E E) Y(E E E))") == "0 - 5 6 7 - 2 3"
}

test "a team that moves doesn't lose a member to a lookalike" {
  expect counterparts("A(E B(L(E F)) C(L(G)) D)", "A(B C(L(G)) D(L(E)))") == "0 - 1 6 7 - 2 3 4 5"
}
