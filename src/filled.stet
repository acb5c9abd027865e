// Leaves the vacancies out of an organization, as --filled-only asks. One with any person below it
// stays, so that nobody gets another manager, but it isn't counted.
import ./listing
import ./org { DottedLine, Org, Position }
import ./remark { Note }

// `places` says where each of the original positions is in `org`, unless it's left out.
pub data Filled { org: Org, places: List<Size?>, notes: List<Note> }

pub fn of(whole: Org) -> Filled {
  claim result.places.size == whole.size()

  // Nobody who holds a position is left out or changes role, and nobody else is counted.
  claim every id, was in whole.positions {
    if result.places[id] is some(place) {
      place < result.org.size()
        and result.org.positions[place].label == was.label
        and result.org.positions[place].is_assistant == was.is_assistant
        and result.org.positions[place].is_counted == not was.label.is_vacancy()
    } else {
      was.label.is_vacancy()
    }
  }

  // A vacancy stays only for a report who stays, so there's a person somewhere below it.
  claim every id, was in whole.positions {
    if was.label.is_vacancy() and result.places[id] is not none {
      any report, below in whole.positions {
        below.manager == id and result.places[report] is not none
      }
    }
  }

  // Nobody shares a place.
  claim every one, place in result.places {
    every other in 0..one { place is none or result.places[other] != place }
  }

  // Nobody is made up.
  claim every place in 0..result.org.size() { result.places.has(place) }

  // Nobody gets another manager, or becomes the top.
  claim every id, was in whole.positions {
    if result.places[id] is some(place) {
      manager = result.org.positions[place].manager
      manager == place_of(result.places, was.manager) and (manager is none) == (was.manager is none)
    }
  }

  // Each vacancy has a note at its place.
  claim every was in whole.positions {
    if was.label.is_vacancy() {
      any note in result.notes { note.spot == was.spot }
    }
  }

  stays = who_stays(whole)
  var (rest, places) = rebuilt(whole, stays)
  dotted_notes = add_dotted(edit rest, whole, places)
  Filled { org: rest, places, notes: vacancy_notes(whole, stays) + dotted_notes }
}

spec fn place_of(places: [Size?], id: Size?) -> Size? {
  if id is some(at) and at < places.size { places[at] } else { none }
}

// Those who hold positions, and everyone above them.
fn who_stays(whole: Org) -> List<Bool> {
  claim result.size == whole.size()
  claim every id, was in whole.positions {
    if was.label.is_vacancy() {
      not result[id]
        or any report, below in whole.positions { below.manager == id and result[report] }
    } else {
      result[id]
    }
  }

  var stays = whole.positions.map(position => not position.label.is_vacancy())
  for id, position in reverse whole.positions {
    if stays[id] and position.manager is some(boss) { stays[boss] = true }
  }

  stays
}

// An organization of those who stay, and each position's place in it.
fn rebuilt(whole: Org, stays: [Bool]) -> (Org, List<Size?>) {
  require stays.size == whole.size()
  claim result.1.size == whole.size() and is_copy(whole, stays, result.0, result.1)

  var rest = Org.empty(), places = List<Size?>()
  for id, was in whole.positions {
    invariant places.size == id and is_copy(whole, stays, rest, places)

    if stays[id] {
      manager = was.manager.map(boss => places[boss] else panic("a manager stays with the team"))
      places.push(rest.add(Position { ..was, manager, is_counted: not was.label.is_vacancy() }))
    } else {
      places.push(none)
    }
  }

  (rest, places)
}

// Whether `rest` has just those who stay, as far as `places` goes.
spec fn is_copy(whole: Org, stays: [Bool], rest: Org, places: [Size?]) -> Bool {
  places.size <= whole.size() == stays.size
    and (every at in 0..rest.size() { places.has(at) })
    and every id, place in places {
      was = whole.positions[id]
      if place is some(at) {
        stays[id]
          and at < rest.size()
          and rest.positions[at].label == was.label
          and rest.positions[at].is_assistant == was.is_assistant
          and rest.positions[at].is_counted == not was.label.is_vacancy()
          and rest.positions[at].manager == place_of(places, was.manager)
          and (rest.positions[at].manager is none) == (was.manager is none)
          and every other in 0..id { places[other] != place }
      } else {
        not stays[id]
      }
    }
}

// Returns a note for each line that's left out.
fn add_dotted(edit rest: Org, whole: Org, places: [Size?]) -> List<Note> {
  claim rest.positions == (old rest).positions

  var notes = List<Note>()
  for _, line in whole.dotted {
    if (places[line.manager], places[line.report]) is (some(manager), some(report)) {
      rest.add_dotted(DottedLine { ..line, manager, report })
    } else {
      vacancy = if places[line.report] is none { line.report } else { line.manager }
      words = listing.dotted_line(line, quoted(whole, line.report), quoted(whole, line.manager))
      notes.push(Note {
        spot: whole.positions[vacancy].spot,
        message: "left out a dotted line, which ends at a vacancy: {words}",
      })
    }
  }

  notes
}

fn vacancy_notes(whole: Org, stays: [Bool]) -> List<Note> {
  claim every was in whole.positions {
    not was.label.is_vacancy() or any note in result { note.spot == was.spot }
  }

  var notes = List<Note>()
  for id, position in whole.positions {
    if not position.label.is_vacancy() { continue }
    message = if stays[id] {
      "kept {quoted(whole, id)} for the people below it, but didn't count it"
    } else {
      "left out {quoted(whole, id)}, which is a vacancy"
    }

    notes.push(Note { spot: position.spot, message })
  }

  notes
}

fn quoted(whole: Org, id: Size) -> Text { "\"{whole.positions[id].label.text()}\"" }
