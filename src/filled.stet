// Leaves the vacancies out of an organization, as --filled-only asks.
import ./listing
import ./org { DottedLine, Org, Position, top }
import ./remark { Note }

// `places` says where each of the original positions is in `org`, unless it's left out.
pub data Filled { org: Org, places: List<Size?>, notes: List<Note> }

pub fn of(whole: Org) -> Filled {
  claim result.places.size == whole.size()

  // Nobody who holds a position is left out, and no vacancy stays but the top.
  claim every id, was in whole.positions {
    if result.places[id] is some(place) {
      place < result.org.size()
        and result.org.positions[place].label == was.label
        and (id == top or not was.label.is_vacancy())
    } else {
      was.label.is_vacancy()
    }
  }

  // Nobody shares a place.
  claim every one, place in result.places {
    every other in 0..one { place is none or result.places[other] != place }
  }

  // Nobody is made up.
  claim every place in 0..result.org.size() { result.places.has(place) }

  // Each reports to the nearest position above that stays, or else is the top.
  claim every id, place in result.places {
    if place is some(at) {
      result.org.positions[at].manager == nearest_above(whole, result.places, id)
    }
  }

  // Nobody gets another manager, or becomes the top.
  claim every id, was in whole.positions {
    if result.places[id] is some(place) {
      manager = result.org.positions[place].manager
      manager == place_of(result.places, was.manager) and (manager is none) == (was.manager is none)
    }
  }

  // Each position that's left out has a note at its place.
  claim every id, was in whole.positions {
    if result.places[id] is none {
      any note in result.notes { note.spot == was.spot }
    }
  }

  stays = who_stays(whole)
  managers = managers_among(whole, stays)
  var (rest, places) = rebuilt(whole, in_order(whole, stays), managers)
  proof managers_are_nearest(whole, stays, managers, places, whole.size())
  dotted_notes = add_dotted(edit rest, whole, places)
  Filled { org: rest, places, notes: position_notes(whole, stays, managers) + dotted_notes }
}

// The place of the first position that has one, on the way up from `id`.
spec fn nearest_above(whole: Org, places: [Size?], id: Int) -> Size? {
  decreases max(id, 0)

  boss = whole.positions.get(id)?.manager else return none
  if places.get(boss) is some(some(place)) { place } else { nearest_above(whole, places, boss) }
}

spec fn skips_those_who_go(whole: Org, stays: [Bool], managers: [Size?]) -> Bool {
  stays.size == whole.positions.size
    and managers.size == whole.positions.size
    and every id, position in whole.positions {
      managers[id]
        == if position.manager is some(boss) and not stays[boss] {
          managers[boss]
        } else {
          position.manager
        }
    }
}

spec fn place_of(places: [Size?], id: Size?) -> Size? {
  if id is some(at) and at < places.size { places[at] } else { none }
}

proof fn managers_are_nearest(
  whole: Org,
  stays: [Bool],
  managers: [Size?],
  places: [Size?],
  end: Int,
) {
  require skips_those_who_go(whole, stays, managers) and 0 <= end <= places.size == stays.size
  require every id, place in places { (place is not none) == stays[id] }
  claim every id in 0..end {
    place_of(places, managers[id]) == nearest_above(whole, places, id)
  }

  if end > 0 {
    managers_are_nearest(whole, stays, managers, places, end - 1)
  }
}

// An organization of the positions in `order`, under new managers, and each position's place in it.
fn rebuilt(whole: Org, order: [Size], managers: [Size?]) -> (Org, List<Size?>) {
  proved require every id in order { id < whole.size() and order.count_of(id) == 1 }
  require managers.size == whole.size()
  claim result.0.size() == order.size and result.1.size == whole.size()
  claim every at, id in order {
    result.1[id] == at
      and result.0.positions[at].label == whole.positions[id].label
      and result.0.positions[at].manager == place_of(result.1, managers[id])
  }

  claim every id, place in result.1 {
    if place is some(at) { at < order.size and order[at] == id }
  }

  var rest = Org.empty(), places = List<Size?>.filled(whole.size(), none)
  for done, id in order {
    invariant rest.size() == done and places.size == whole.size()
    invariant every each, place in places {
      if place is some(at) { at < done and order[at] == each }
    }

    invariant every at, each in order[..done] {
      places[each] == at
        and rest.positions[at].label == whole.positions[each].label
        and rest.positions[at].manager == place_of(places, managers[each])
        and (managers[each] is none) == (rest.positions[at].manager is none)
    }

    was = whole.positions[id]
    manager = managers[id].map(boss => places[boss] else panic("a manager comes first"))
    is_assistant = was.is_assistant and manager is not none
    places[id] = rest.add(Position { ..was, manager, is_assistant })
  }

  (rest, places)
}

// There can be only one top, so a vacant one stays if several would be left with no manager.
fn who_stays(whole: Org) -> List<Bool> {
  claim result.size == whole.size()
  claim every id, was in whole.positions {
    result[id] == not was.label.is_vacancy() or (id == top and result[id])
  }

  var stays = whole.positions.map(position => not position.label.is_vacancy()), heads = 0
  for id, manager in managers_among(whole, stays) {
    if stays[id] and manager is none { heads += 1 }
  }

  if heads > 1 { stays[top] = true }
  stays
}

// For each position, the nearest one above it that stays.
fn managers_among(whole: Org, stays: [Bool]) -> List<Size?> {
  require stays.size == whole.size()
  claim skips_those_who_go(whole, stays, result)

  var managers = List<Size?>()
  for position in whole.positions {
    managers.push(match position.manager {
      some(boss) if not stays[boss] => managers[boss]
      else => position.manager
    })
  }

  managers
}

// Those who stay, in the order that they had. Any whose manager is left out take that one's turn.
fn in_order(whole: Org, stays: [Bool]) -> List<Size> {
  require stays.size == whole.size()
  claim every id in 0..whole.size() {
    result.count_of(id) == if stays[id] { 1 } else { 0 }
  }

  claim every id in result { id < whole.size() }

  var turns = List<Size>()
  for id, position in whole.positions {
    turns.push(if position.manager is some(boss) and not stays[boss] { turns[boss] } else { id })
  }

  whole.reading_order().filter(id => stays[id]).sorted_by(id => turns[id])
}

// Returns a note for each line that's left out.
fn add_dotted(edit rest: Org, whole: Org, places: [Size?]) -> List<Note> {
  claim rest.positions == (old rest).positions

  var notes = List<Note>()
  for _, line in whole.dotted {
    if (places[line.manager], places[line.report]) is (some(manager), some(report)) {
      rest.add_dotted(DottedLine { ..line, manager, report })
    } else {
      vacancy = if places[line.report] is none { line.report } else { line.manager }
      words = listing.dotted_line(line, quoted(whole, line.report), quoted(whole, line.manager))
      notes.push(Note {
        spot: whole.positions[vacancy].spot,
        message: "left out a dotted line, which ends at a vacancy: {words}",
      })
    }
  }

  notes
}

fn position_notes(whole: Org, stays: [Bool], managers: [Size?]) -> List<Note> {
  require stays.size == whole.size()
  claim every id, was in whole.positions {
    stays[id] or any note in result { note.spot == was.spot }
  }

  var notes = List<Note>()
  for id, position in whole.positions {
    name = quoted(whole, id)
    message = if not stays[id] {
      "left out {name}, which is a vacancy"
    } else if managers[id] != position.manager {
      place = if managers[id] is some(boss) { "under {quoted(whole, boss)}" } else { "as the top" }
      "counted {name} {place}, since it reports to a vacancy"
    } else if id == top and position.label.is_vacancy() {
      "counted {name}, though it's a vacancy, since there would be several tops without it"
    } else {
      continue
    }

    notes.push(Note { spot: position.spot, message })
  }

  notes
}

fn quoted(whole: Org, id: Size) -> Text { "\"{whole.positions[id].label.text()}\"" }
