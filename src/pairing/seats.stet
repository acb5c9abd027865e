// Pairs positions whose labels differ, by a title or a name that they share. These are steps 3 and
// 4 in README.md, under "When a label changes".
import ../naming { Naming, Field }
import ../org { Org, top }
import ./known { Known }
import ./pairing { Pairing }
import ./side { Sides }

// A title or a name, by a number that means the same in both charts.
data Clue { field: Field, number: Size }

pub type Clues {
  before: List<List<Clue>>,
  after: List<List<Clue>>,
  pub readonly unique: List<(Size, Size)> = [],  // The only two with a title, and then with a name.
}

pub fn Clues.new(current: Org, proposed: Org, given: Known, naming: Naming) -> Clues {
  var numbers = Map<Text, Size>()
  var clues = Clues {
    before: clues_of(current, naming, edit numbers),
    after: clues_of(proposed, naming, edit numbers),
  }

  everyone = clues.holders(current.reading_order(), proposed.reading_order())
  clues.unique = Field.all
    .flat_map(field => everyone.filter_map((clue, holders) => if clue.field == field {
      holders.only()
    } else {
      none
    }))
    .filter(((one, other)) => given.leaves_open(one, other))

  // Those who are given count in the whole chart, but they compete for no seat.
  for one, _ in given.forward { clues.before[one].clear() }
  for other, _ in given.backward { clues.after[other].clear() }
  clues
}

fn clues_of(whole: Org, naming: Naming, edit numbers: Map<Text, Size>) -> List<List<Clue>> {
  whole.positions.map(position => Field.all.filter_map(field => {
    key = try naming.key(position.label, field)
    Clue { field, number: numbers.get_or_insert(key, numbers.size) }
  }))
}

// A number for the title of each current position, and then of each proposed one.
pub fn Clues.titles(self) -> List<Size?> {
  (@before + @after).map(clues => clues.first_where(clue => clue.field == :title)?.number)
}

// The current and the proposed positions that have one clue.
data Holders { ones: Set<Size> = Set(), others: Set<Size> = Set() }

fn Holders.only(self) -> (Size, Size)? {
  if @ones.size == 1 and @others.size == 1 { (@ones.key_at(0), @others.key_at(0)) } else { none }
}

fn Clues.holders(self, ones: [Size], others: [Size]) -> Map<Clue, Holders> {
  var holders = Map<Clue, Holders>()
  for one in ones {
    for clue in @before[one] { holders.get_or_insert(clue, Holders {}).ones.add(one) }
  }

  for other in others {
    for clue in @after[other] { holders.get_or_insert(clue, Holders {}).others.add(other) }
  }

  holders
}

// Pairs by title and then by name, wherever just one on each side has it, until no more pair.
pub fn Clues.same_seats(self, ones: [Size], others: [Size]) -> List<(Size, Size)> {
  var holders = @holders(ones, others), found = List<(Size, Size)>()

  // A clue is only tried again once it has lost a holder, so a wide team is quick.
  var untried = holders.keys()
  while not untried.is_empty() {
    for field in Field.all {
      due = untried.filter(clue => clue.field == field)
      untried.retain(clue => clue.field != field)
      for clue in due {
        (one, other) = holders.get(clue)?.only() else continue
        found.push((one, other))
        for lost in @before[one] + @after[other] {
          edit rest = holders.get(lost) else panic("each of their clues is listed")
          rest.ones.swap_remove(one)
          rest.others.swap_remove(other)
          untried.push(lost)
        }
      }
    }
  }

  found
}

// Adds to a pairing of equal labels: the same seats, then those anywhere, and then seats again.
pub fn follow(sides: Sides, clues: Clues, take equal: Pairing) -> Pairing {
  var pairs = equal
  pair_seats(sides, clues, edit pairs)
  for (one, other) in clues.unique { _ = pairs.add(one, other) }
  pair_seats(sides, clues, edit pairs)
  pairs
}

// Managers come before their reports, so one pass reaches any depth.
fn pair_seats(sides: Sides, clues: Clues, edit pairs: Pairing) {
  pair_among(clues, [top], [top], edit pairs)
  for one, reports in sides.before.reports {
    other = pairs.forward[one] else continue
    pair_among(clues, reports, sides.after.reports[other], edit pairs)
  }
}

fn pair_among(clues: Clues, ones: [Size], others: [Size], edit pairs: Pairing) {
  found = clues.same_seats(
    ones.filter(id => pairs.forward[id] is none),
    others.filter(id => pairs.backward[id] is none),
  )
  for (one, other) in found { _ = pairs.add(one, other) }
}
