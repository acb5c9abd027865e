fn report_of(manager: Size, is_assistant: Bool = false) -> Position {
  Position { label: Label { lines: ["x"] }, manager, is_assistant }
}

test "sizes, depths and order of a small organization" {
  var org = Org.new(Position { label: Label { lines: ["top"] } })
  for position in [report_of(0), report_of(0), report_of(1), report_of(0, true), report_of(3)] {
    _ = org.add(position)
  }

  expect org.positions_below() == [5, 2, 0, 1, 0, 0]
  expect org.depths() == [0, 1, 1, 2, 1, 3]
  expect org.reading_order() == [0, 4, 1, 3, 5, 2]
}
