import ../helpers/outline { from_outline }

test "a manager is known by the teams that it keeps, before the number of its reports" {
  current = from_outline("Top(M(S(A) S(B) S(C)) M(S(D) S(E)))")
  proposed = from_outline("Top(M(S(D) S(E) S(C)) M(S(A) S(B)))")
  expect complete(Sides(current, proposed), []).forward[1] == 8
}
