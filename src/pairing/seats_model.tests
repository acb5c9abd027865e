// A slow model of steps 3 and 4 in README.md, under "When a label changes", for labels of a name
// above a title.
import ../org { Org }
import ./known { Known }

data Model { current: read Org, proposed: read Org, given: read Known, forward: List<Size?> }

// The pairs, once steps 1 and 2 have given `forward`.
pub fn completed(current: Org, proposed: Org, given: Known, forward: [Size?]) -> List<Size?> {
  var model = Model { current, proposed, given, forward }
  model.same_seats()
  model.pair_among(everyone(current), everyone(proposed))
  model.same_seats()
  model.forward
}

fn everyone(whole: Org) -> List<Size> { List<Size>.filled_by(whole.size(), id => id) }

fn Model.is_free(self, one: Size) -> Bool { @forward[one] is none and not @given.forward.has(one) }

fn Model.is_open(self, other: Size) -> Bool {
  not @forward.has(other) and not @given.backward.has(other)
}

fn Model.same_seats(edit self) {
  loop {
    start = copy @forward
    var managers: List<(Size?, Size?)> = [(none, none)]
    for one, other in start {
      if other is not none { managers.push((one, other)) }
    }

    for (was, now) in managers {
      @pair_among(
        everyone(@current).filter(id => @current.positions[id].manager == was and @is_free(id)),
        everyone(@proposed).filter(id => @proposed.positions[id].manager == now and @is_open(id)),
      )
    }

    if @forward == start { return }
  }
}

fn Model.pair_among(edit self, ones: [Size], others: [Size]) {
  for row in [1, 0] {
    for one in ones {
      words = part(@current, one, row) else continue
      [other] = others.filter(id => part(@proposed, id, row) == words) else continue
      is_alone = ones.count(id => part(@current, id, row) == words) == 1
      if is_alone and @is_free(one) and @is_open(other) { @forward[one] = other }
    }
  }
}

fn part(whole: Org, id: Size, row: Int) -> Text? {
  lines = whole.positions[id].label.lines
  if lines.size == 1 or lines[row] == "Vacant" { none } else { lines[row] }
}
