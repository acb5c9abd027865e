import ../grid { Grid }

// Each wire's ends, other than those that it only passes.
fn ends_of(text: Str) -> List<Text> {
  page = Sheet(Grid(text.lines()))
  follow(page).map(wire => {
    ends = wire.ends.filter(end => end.contact != :passing)
    names = ends.map(end => "{end.toward.name} {page.blocks[end.block].lines[0]}").join(", ")
    if wire.loose_end is some(spot) { "{names}, loose at row {spot.row}" } else { names }
  })
}

test "a shared line is one wire, however it's typed" {
  bar = each("+---+---+", "---------", " _______ ", "|---|---|", "┌───┴───┐", ".---+---.")
  expect ends_of("   Boss\n    |\n{bar}\n|       |\nAl      Bo") == ["up Boss, down Al, down Bo"]
}

test "neighboring lines stay apart" {
  expect ends_of("Al  Bo\n |  |\nCy  Di") == ["up Al, down Cy", "up Bo, down Di"]
}

test "a line may miss by a column or a row, and no more" {
  expect ends_of("Al\n  |\n\n   Bo") == ["up Al, down Bo"]
  expect ends_of("Al\n  |\n    Bo") == ["up Al, loose at row 1"]
  expect ends_of("Al\n |\n\n\nBo") == ["up Al, loose at row 1"]
}

test "a flat line reaches a name beside it, but a corner doesn't" {
  expect ends_of("Al ---   Bo") == ["left Al, right Bo"]
  expect ends_of("    Al\n    |\nBo  ----\n    |\n    Cy") == ["up Al, down Cy"]
}
