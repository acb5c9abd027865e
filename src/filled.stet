// Leaves the vacancies out of an organization, as --filled-only asks.
import ./listing
import ./org { DottedLine, Org, Position, top }
import ./remark { Note }

// `places` has each of the whole organization's positions' index in `org`, unless it's left out.
pub data Filled { org: Org, places: List<Size?>, notes: List<Note> }

pub fn of(whole: Org) -> Filled {
  stays = who_stays(whole)
  managers = managers_among(whole, stays)
  var rest = Org.empty(), places = List<Size?>.filled(whole.size(), none)
  for id in in_order(whole, stays) {
    was = whole.positions[id]
    manager = managers[id].map(boss => places[boss] else panic("a manager comes first"))
    is_assistant = was.is_assistant and manager is not none
    places[id] = rest.add(Position { ..was, manager, is_assistant })
  }

  dotted_notes = add_dotted(edit rest, whole, places)
  Filled { org: rest, places, notes: position_notes(whole, stays, managers) + dotted_notes }
}

// There can be only one top, so a vacant one stays if several would be left with no manager.
fn who_stays(whole: Org) -> List<Bool> {
  var stays = whole.positions.map(position => not position.label.is_vacancy()), heads = 0
  for id, manager in managers_among(whole, stays) {
    if stays[id] and manager is none { heads += 1 }
  }

  if heads > 1 { stays[top] = true }
  stays
}

// For each position, the nearest one above it that stays.
fn managers_among(whole: Org, stays: [Bool]) -> List<Size?> {
  var managers = List<Size?>()
  for position in whole.positions {
    managers.push(match position.manager {
      some(boss) if not stays[boss] => managers[boss]
      else => position.manager
    })
  }

  managers
}

// Those who stay, in the order that they had. Any whose manager is left out take that one's turn.
fn in_order(whole: Org, stays: [Bool]) -> List<Size> {
  var turns = List<Size>()
  for id, position in whole.positions {
    turns.push(if position.manager is some(boss) and not stays[boss] { turns[boss] } else { id })
  }

  whole.reading_order().filter(id => stays[id]).sorted_by(id => turns[id])
}

// Returns a note for each line that's left out.
fn add_dotted(edit rest: Org, whole: Org, places: [Size?]) -> List<Note> {
  var notes = List<Note>()
  for _, line in whole.dotted {
    if (places[line.manager], places[line.report]) is (some(manager), some(report)) {
      rest.add_dotted(DottedLine { ..line, manager, report })
    } else {
      vacancy = if places[line.report] is none { line.report } else { line.manager }
      words = listing.dotted_line(line, quoted(whole, line.report), quoted(whole, line.manager))
      notes.push(Note {
        spot: whole.positions[vacancy].spot,
        message: "left out a dotted line, which ends at a vacancy: {words}",
      })
    }
  }

  notes
}

fn position_notes(whole: Org, stays: [Bool], managers: [Size?]) -> List<Note> {
  var notes = List<Note>()
  for id, position in whole.positions {
    name = quoted(whole, id)
    message = if not stays[id] {
      "left out {name}, which is a vacancy"
    } else if managers[id] != position.manager {
      place = if managers[id] is some(boss) { "under {quoted(whole, boss)}" } else { "as the top" }
      "counted {name} {place}, since it reports to a vacancy"
    } else if id == top and position.label.is_vacancy() {
      "counted {name}, though it's a vacancy, since there would be several tops without it"
    } else {
      continue
    }

    notes.push(Note { spot: position.spot, message })
  }

  notes
}

fn quoted(whole: Org, id: Size) -> Text { "\"{whole.positions[id].label.text()}\"" }
