// Joins the separate trees of a drawing into one organization, in which a repeat counts once.
// repeats.stet says which position each one continues. This places it, and notes what was guessed.
import ../org
import ../remark { Note, Refusal }
import ./drawing { Drawing }
import ./figure { Figure }
import ./forest { Forest }
import ./lost_pages
import ./placement { Placement }
import ./repeats { Order, Peers, Repeats }

type Assembly {
  figures: [Figure],
  forest: read Forest,
  repeats: Repeats,
  so_far: Placement,
  notes: List<Note> = [],
  waiting: List<Size>,  // The heads of the trees that aren't joined.
  guesses: List<Guess> = [],
}

// A head that was joined to the only position that had its name so far, with no mark to confirm it.
// Its tree added the positions from `first` up to `end`.
data Guess { head: Size, position: Size, is_abbreviated: Bool, first: Size, end: Size }

// Returns where each figure was placed, and the notes on the repeats.
pub fn assemble(drawn: Drawing) -> (Placement, List<Note>) {
  forest = Forest(drawn.figures)
  joined = Assembly(drawn, forest)

  // A chart is refused for the first of these that it fails.
  lost_pages.check_marks(drawn.figures, forest, joined.so_far)
  joined.check_one_top()
  lost_pages.check_numbers(drawn.figures, joined.so_far.placed)
  joined.check_guesses()
  (joined.so_far, joined.notes)
}

// Places every figure that can be.
fn Assembly.new(drawn: Drawing, forest: Forest) -> Assembly {
  from drawn, forest

  repeats = Repeats(drawn.figures, forest)
  Order { top, awaited } = repeats.order()
  var assembly = Assembly {
    figures: drawn.figures,
    forest,
    repeats,
    so_far: Placement(drawn.figures, top),
    waiting: forest.heads.filter(head => head != top),
  }

  assembly.place_team(top)
  assembly.join_trees(awaited)
  assembly.join_mentions(drawn.dotted_ends())
  assembly
}

// Pages may be out of order, so a tree waits for those that it's known to go on from, and one that
// doesn't fit yet is tried again.
fn Assembly.join_trees(edit self, awaited: [List<Size>]) {
  var is_stuck = false
  loop {
    heads = replace(edit @waiting, [])
    for head in heads {
      // References can go around in a circle, and then one tree has to go first.
      is_ready = is_stuck or awaited[head].all(id => @so_far.placed[id] is not none)
      if is_ready and @join(head) { is_stuck = false } else { @waiting.push(head) }
    }

    if is_stuck { return }
    is_stuck = @waiting.size == heads.size
  }
}

// A name with no solid line may stand for a position on another page, as at a dotted line's end.
fn Assembly.join_mentions(edit self, dotted_ends: Set<Size>) {
  figures = @figures
  for id, figure in figures {
    if @so_far.placed[id] is not none or @forest.is_in_tree(id) or figure.is_pointer { continue }
    if dotted_ends.has(id) or figure.is_marked() { _ = @join(id) }
  }
}

// Places a figure that has no manager, and its team, as a repeat of the position that it names.
// Returns false if no position has that name yet.
fn Assembly.join(edit self, head: Size) -> Bool {
  figure = @figures[head]
  position = @repeats.choose_for_head(@so_far, head) else return false
  is_abbreviated = not figure.label.is_same_as(@so_far.label(position))
  is_confirmed = @repeats.is_confirmed(@so_far, position, figure)
  first = @so_far.org.size()
  @place_repeat(head, position, is_obvious: not is_abbreviated)
  @place_team(head)
  if not is_confirmed {
    @guesses.push(Guess { head, position, is_abbreviated, first, end: @so_far.org.size() })
  }

  true
}

fn Assembly.place_team(edit self, head: Size) {
  var bosses: List<Size> = [head]
  while bosses.pop() is some(boss) {
    @place_reports(boss)
    bosses.extend(@forest.reports[boss].reversed())
  }
}

// A continuation may draw some of a manager's reports again, to show where its own team belongs.
fn Assembly.place_reports(edit self, boss: Size) {
  manager = @so_far.placed[boss] else panic("a manager is placed before the reports")
  reports = @forest.reports[boss]
  var peers = Peers {}, repeated = Set<Size>()
  for position in @so_far.reports[manager] { peers.known.add(@so_far.label(position), position) }
  for report in reports { peers.drawn.add(@figures[report].label, report) }

  for report in reports {
    figure = @figures[report]
    if @repeats.choose_for_report(@so_far, report, peers) is some(position)
        and repeated.add(position) {
      is_obvious = figure.is_assistant and peers.known.count(figure.label) > 0
      @place_repeat(report, position, is_obvious)
    } else {
      if peers.known.count(figure.label) == 0
          and peers.other_forms(@so_far, figure).first() is some(similar) {
        @note_similar(figure, similar)
      }

      @so_far.add(report, figure, manager)
    }
  }
}

// A repeat gets a note if it's neither obvious nor announced, or if it has words that the list will
// leave out, as "Cy / CTO" has beside "CTO".
fn Assembly.place_repeat(edit self, id: Size, position: Size, is_obvious: Bool) {
  figure = @figures[id]
  is_guess = not (is_obvious or @repeats.is_announced(@so_far, position, figure))
  if is_guess or figure.label.part_keys().has(@so_far.label(position).key()) {
    message = "counted {figure.quoted()} once, as a repeat of {@cited(position)}"
    @notes.push(Note { spot: figure.spot, message })
  }

  @so_far.repeat(id, position)
}

fn Assembly.note_similar(edit self, figure: Figure, position: Size) {
  message =
    "counted {figure.quoted()} as another position, though it may repeat {@cited(position)}; "
      + "if it does, add \"(continued)\""
  @notes.push(Note { spot: figure.spot, message })
}

fn Assembly.cited(self, position: Size) -> Text {
  first = @so_far.org.positions[position]
  "\"{first.label.text()}\" on line {first.spot.row + 1}"
}

// Refuses a tree that fits nowhere.
fn Assembly.check_one_top(self) {
  figure = @figures[@waiting.first() else return]
  top = @figures[@so_far.drawn_as[org.top][0]]
  message = "{figure.quoted()} has no solid-line manager, and doesn't repeat a position under "
    + "the top, {top.quoted()}"
  fail Refusal { spot: figure.spot, message }
}

// Refuses a guess if a lookalike turned up later, unless that's somewhere below the head itself.
fn Assembly.check_guesses(self) {
  for guess in @guesses {
    figure = @figures[guess.head]
    alike = if guess.is_abbreviated {
      @so_far.labels.abbreviated(figure.label)
    } else {
      @so_far.labels.exact(figure.label)
    }

    rivals = alike.filter(id => id >= guess.end and not @came_with(id, guess))
    if not rivals.is_empty() {
      fail repeats.unclear(@so_far, figure, [guess.position] + rivals)
    }
  }
}

// Whether a position is one that the guess added, or is below one.
fn Assembly.came_with(self, position: Size, guess: Guess) -> Bool {
  var id = position
  while id >= guess.end {
    id = @so_far.org.positions[id].manager else panic("only the top has no manager")
  }

  id >= guess.first
}
