// Joins the separate trees of a drawing into one organization. A figure with no manager above it
// repeats a position that hangs somewhere else, and that position counts once.
import ./figure { Figure }
import ./label_index { LabelIndex }
import ./org
import ./placement { Placement }
import ./remark { Note, Refusal }

pub type Assembly {
  figures: List<Figure>,
  figure_reports: List<List<Size>>,
  leaders: LabelIndex,  // The figures that have a team, if there are pages.
  has_pages: Bool,      // Without page breaks, nothing shows where a reference's number leads.
  pub readonly so_far: Placement,
  pub readonly notes: List<Note> = [],
  guesses: List<Guess> = [],
}

// A head that was joined to the only position that had its name so far, with no mark to confirm it.
// Its tree added the positions from `first` up to `end`.
data Guess { head: Size, position: Size, is_abbreviated: Bool, first: Size, end: Size }

// Begins with the tree below the figure `top`.
pub fn Assembly.new(
  take figures: List<Figure>,
  take figure_reports: List<List<Size>>,
  top: Size,
) -> Assembly {
  so_far = Placement(figures.size)
  has_pages = figures.any(figure => figure.manager is not none and figure.page != figures[top].page)
  var leaders = LabelIndex()
  for id, team in figure_reports {
    if has_pages and not team.is_empty() { leaders.add(figures[id].label, id) }
  }

  var assembly = Assembly { figures, figure_reports, leaders, has_pages, so_far }
  assembly.so_far.add(top, assembly.figures[top], none)
  assembly.place_team(top)
  assembly
}

// Places a figure that has no manager, and its team, as a repeat of the position that it names.
// Returns false if no position has that name yet.
pub fn Assembly.join(edit self, head: Size, may_abbreviate: Bool) -> Bool {
  figure = copy @figures[head]
  is_mention = @figure_reports[head].is_empty()
  exact = @so_far.labels.exact(figure.label)
  forms = @forms_of(head)
  candidates = if exact.is_empty() and may_abbreviate {
    forms
  } else {
    exact + @tied_forms(head, exact, forms)
  }

  if candidates.is_empty() { return false }

  position = @choose(figure, candidates, is_mention)
  is_abbreviated = not exact.has(position)
  is_guess = is_abbreviated and not @is_announced(figure, position)
  if is_guess or @says_more(figure, position) { @note_repeat(figure, position) }
  is_confirmed = @may_go_on(position, figure.page) or @is_referred_to(position, figure)
  first = @so_far.org.size()
  @so_far.repeat(head, position)
  @place_team(head)
  if not is_confirmed {
    @guesses.push(Guess { head, position, is_abbreviated, first, end: @so_far.org.size() })
  }

  true
}

// Whether a mark or a team suggests that a figure is a repeat.
fn Assembly.has_sign(self, figure: Size) -> Bool {
  @figures[figure].is_marked() or not @figure_reports[figure].is_empty()
}

// The positions that a head could repeat under a longer or a shorter label.
fn Assembly.forms_of(self, head: Size) -> List<Size> {
  name = @figures[head].label
  @so_far.labels.abbreviated(name)
    .filter(id => @has_sign(head) or not @so_far.label(id).differs_by_vacancy(name))
}

// Those of `forms` that page references tie to a figure, and so may win over the `exact` labels.
fn Assembly.tied_forms(self, repeat: Size, exact: [Size], forms: [Size]) -> List<Size> {
  if not @has_pages or forms.is_empty() { return [] }
  figure = @figures[repeat]

  // Above a team, "(see page 3)" may only say where the rest of that team is.
  seeks_form = (figure.names_origin() or not figure.leads_on or @figure_reports[repeat].is_empty())
    and not exact.any(id => @is_referred_to(id, figure))
  forms.filter(
    id => (seeks_form and @is_referred_to(id, figure))
      or (@refers_to(id, figure.page) and not @is_drawn_beside(id, figure))
  )
}

// Whether a position is on a figure's page under another label, which explains its reference there.
fn Assembly.is_drawn_beside(self, position: Size, figure: Figure) -> Bool {
  (@so_far.drawn_as[position] + @leaders.alike(@so_far.label(position))).any(
    id => @figures[id].page == figure.page
      and @figures[id].label.key() != figure.label.key()
      and if @so_far.placed[id] is some(found) {
        found == position
      } else {
        @will_continue(id, position)
      }
  )
}

// Whether a figure that has a position's label in some form, and isn't placed yet, can go on from
// it. It has to be a head or be below the same manager, and nobody else may have a closer label.
fn Assembly.will_continue(self, leader: Size, position: Size) -> Bool {
  closest = @so_far.labels.exact(@figures[leader].label)
  if not (closest.is_empty() or closest.has(position)) { return false }
  boss = @figures[leader].manager else return true
  @so_far.org.positions[position].manager is some(manager)
    and @so_far.labels.alike(@figures[boss].label).has(manager)
}

// Refuses a guess if a lookalike turned up later, unless that's somewhere below the head itself.
pub fn Assembly.check_guesses(self) {
  for guess in @guesses {
    figure = @figures[guess.head]
    alike = if guess.is_abbreviated {
      @so_far.labels.abbreviated(figure.label)
    } else {
      @so_far.labels.exact(figure.label)
    }

    rivals = alike.filter(id => id >= guess.end and not @came_with(id, guess))
    if not rivals.is_empty() { fail @unclear_repeat(figure, [guess.position] + rivals) }
  }
}

// Whether a position is one that the guess added, or is below one.
fn Assembly.came_with(self, position: Size, guess: Guess) -> Bool {
  var id = position
  while id >= guess.end {
    id = @so_far.org.positions[id].manager else panic("only the top has no manager")
  }

  id >= guess.first
}

// Tells lookalikes apart by page references, and then by the closer label. A mention has no team,
// so it isn't what another position's "(see page 2)" promises, and its own reference comes first.
// So does one that says where a team is from, since its page may have several teams.
fn Assembly.likeliest(self, figure: Figure, candidates: [Size], is_mention: Bool) -> List<Size> {
  goes_by_own = is_mention or figure.names_origin()
  var left = narrowed(candidates, id => goes_by_own and @is_referred_to(id, figure))
  left = narrowed(left, id => @refers_to(id, figure.page))
  left = narrowed(left, id => @is_referred_to(id, figure))
  if left.size < 2 { return left }
  exact = Set.of(@so_far.labels.exact(figure.label))
  narrowed(left, id => exact.has(id))
}

fn Assembly.choose(self, figure: Figure, candidates: [Size], is_mention: Bool) -> Size {
  var left = @likeliest(figure, candidates, is_mention)
  left = narrowed(left, id => @may_go_on(id, figure.page) and @so_far.drawn_as[id].size == 1)
  [only] = left else fail @unclear_repeat(figure, left)
  only
}

fn Assembly.unclear_repeat(self, figure: Figure, candidates: [Size]) -> Refusal {
  places = candidates.map(id => remark.place(@so_far.org.positions[id].spot)).join(", ")
  message = "{figure.quoted()} could repeat any of the positions at {places}; "
    + "add \"(see page {figure.page})\" to the right one"
  Refusal { spot: figure.spot, message }
}

// The candidates that pass a test, or all of them if none does.
fn narrowed(candidates: [Size], passes: fn(Size) -> Bool) -> List<Size> {
  passing = candidates.filter(passes)
  if passing.is_empty() { candidates } else { passing }
}

fn Assembly.note_repeat(edit self, figure: Figure, position: Size) {
  message = "counted {figure.quoted()} once, as a repeat of {@cited(position)}"
  @notes.push(Note { spot: figure.spot, message })
}

fn Assembly.note_similar(edit self, figure: Figure, position: Size) {
  message =
    "counted {figure.quoted()} as another position, though it may repeat {@cited(position)}; "
      + "if it does, add \"(continued)\""
  @notes.push(Note { spot: figure.spot, message })
}

fn Assembly.cited(self, position: Size) -> Text {
  first = @so_far.org.positions[position]
  "\"{first.label.text()}\" on line {first.spot.row + 1}"
}

fn Assembly.place_team(edit self, head: Size) {
  var waiting: List<Size> = [head]
  while waiting.pop() is some(boss) {
    @place_reports(boss)
    waiting.extend(@figure_reports[boss].reversed())
  }
}

// A continuation may draw some of a manager's reports again, to show where its own team belongs.
fn Assembly.place_reports(edit self, boss: Size) {
  manager = @so_far.placed[boss] else panic("a manager is placed before the reports")
  var known = LabelIndex(), drawn = LabelIndex(), repeated = Set<Size>()
  for position in @so_far.reports[manager] {
    known.add(@so_far.org.positions[position].label, position)
  }

  for report in @figure_reports[boss] { drawn.add(@figures[report].label, report) }

  for report in copy @figure_reports[boss] {
    figure = copy @figures[report]
    if @repeated_report(report, known, drawn) is some(position) and repeated.add(position) {
      is_plain_assistant = figure.is_assistant and known.count(figure.label) > 0
      is_guess = not (is_plain_assistant or @is_announced(figure, position))
      if is_guess or @says_more(figure, position) { @note_repeat(figure, position) }
      @so_far.repeat(report, position)
    } else {
      if known.count(figure.label) == 0
          and @other_forms(figure, known, drawn).first() is some(similar) {
        @note_similar(figure, similar)
      }

      @so_far.add(report, figure, manager)
    }
  }
}

// Which of a manager's `known` reports this figure repeats. Where the label is shared, as by three
// engineers, only a page reference can say that it's the same one.
fn Assembly.repeated_report(self, report: Size, known: LabelIndex, drawn: LabelIndex) -> Size? {
  figure = @figures[report]
  exact = known.exact(figure.label)

  // With no mark and no team, "Ben" repeats "Ben / CFO", but "Clerk" isn't "Senior / Clerk".
  var forms = @other_forms(figure, known, drawn)
    .filter(id => @has_sign(report) or @so_far.label(id).is_shortened_to(figure.label))
  if not exact.is_empty() {
    forms =
      @tied_forms(report, exact, forms).filter(id => drawn.alike(@so_far.label(id)) == [report])
  }

  candidates = exact + forms
  tied = candidates.filter(id => @refers_to(id, figure.page) or @is_referred_to(id, figure))
  if @likeliest(figure, tied, is_mention: false) is [only] { return only }
  [only] = candidates else return none
  (own_pages, other_pages) = (figure.typed_numbers(), @typed_numbers(only))
  lead_apart =
    own_pages.size > 0 and other_pages.size > 0 and not own_pages.any(page => other_pages.has(page))

  // In a file with no page breaks, "(see page 3)" and "(from page 2)" may well be one position.
  may_look_back = figure.says_from() and figure.page == @so_far.org.positions[only].page
  if (lead_apart and not may_look_back) or drawn.count(figure.label) > 1 { none } else { only }
}

// The `known` reports whose labels are longer or shorter forms of this figure's. Those who are
// `drawn` beside it are someone else.
fn Assembly.other_forms(self, figure: Figure, known: LabelIndex, drawn: LabelIndex) -> List<Size> {
  known.abbreviated(figure.label).filter(id => drawn.count(@so_far.org.positions[id].label) == 0)
}

fn Assembly.typed_numbers(self, position: Size) -> List<Int> {
  @so_far.drawn_as[position].flat_map(id => @figures[id].typed_numbers())
}

// In a file with no page breaks, a repeat's "(from page 1)" doesn't say that more is to come there.
fn Assembly.refers_to(self, position: Size, page: Int) -> Bool {
  first = @so_far.drawn_as[position][0]
  @so_far.drawn_as[position].any(
    id => @figures[id].refers_to(page) and (id == first or @figures[id].page != page)
  )
}

// A reference is to a page where the position has a solid line, and isn't just mentioned.
fn Assembly.is_referred_to(self, position: Size, figure: Figure) -> Bool {
  @so_far.drawn_as[position].any(
    id => figure.refers_to(@figures[id].page)
      and (@figures[id].manager is not none or not @figure_reports[id].is_empty())
  )
}

// Whether a mark that gives these numbers, if any, could be about one of `pages`.
fn Assembly.may_mean(self, numbers: [Int], pages: [Int]) -> Bool {
  not @has_pages or numbers.is_empty() or numbers.any(number => pages.has(number))
}

// Whether a position is marked as drawn elsewhere, and that could be on this page.
fn Assembly.may_go_on(self, position: Size, page: Int) -> Bool {
  @is_marked(position)
    and @may_mean(@so_far.drawn_as[position].flat_map(id => @figures[id].meant_pages), [page])
}

fn Assembly.is_marked(self, position: Size) -> Bool {
  @so_far.drawn_as[position].any(id => @figures[id].is_marked())
}

// Whether the chart itself says that there's a repeat, so that no note has to. For this, "next
// page" may mean any page.
fn Assembly.is_announced(self, figure: Figure, position: Size) -> Bool {
  its_pages = @so_far.drawn_as[position].map(id => @figures[id].page) + @typed_numbers(position)
  (@is_marked(position) and @may_mean(@typed_numbers(position), [figure.page]))
    or (figure.is_marked() and @may_mean(figure.typed_numbers(), its_pages))
}

// Whether a repeat has words that the list will leave out, as "Cy / CTO" has beside "CTO".
fn Assembly.says_more(self, figure: Figure, position: Size) -> Bool {
  figure.label.part_keys().has(@so_far.org.positions[position].label.key())
}
