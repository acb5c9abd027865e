// Decides which position a repeat continues. A repeat is one of three kinds of figure:
// - a head, which has a team and no manager;
// - a report of a manager who is drawn again;
// - a mention, which has no solid line, as at the end of a dotted one.
//
// It's decided in three steps, which follow in this order:
// 1. Order. Only a position that's been placed can be continued, so each tree waits for the trees
//    that page references say it goes on from.
// 2. Candidates. These are the positions with the repeat's label. Longer and shorter forms of it
//    count too if there are none, or if a page reference ties them to the repeat.
// 3. Choice. Page references decide, then the whole label, and then a mark that names no page. If
//    that leaves several, a head or a mention is refused, and a report is another position.
//
// Nothing is changed here. assembly.stet asks, and places the figures. An `id` is a figure's index.
import ../grid { Spot }
import ../label_index { LabelIndex }
import ../remark { Refusal }
import ./figure { Figure, are_numbered_apart }
import ./forest { Forest }
import ./placement { Placement }

// What a chart says about its repeats, before any figure is placed.
pub type Repeats {
  figures: [Figure],
  forest: read Forest,
  has_pages: Bool,  // Without page breaks, nothing shows where a reference's number leads.
  knows_next_page: Bool,  // That takes several pages of charts, and no two with one number.
  leaders: LabelIndex = LabelIndex(),  // The figures that have a team, if there are pages.
  pages_in_references: Set<Int> = Set(),
  naming_a_page: Set<Size> = Set(),  // The figures that refer to any page.
  leading_on: Set<Size> = Set(),  // Those that refer to a page where their own label heads a team.
}

pub fn Repeats.new(figures: [Figure], forest: Forest) -> Repeats {
  from figures, forest

  has_pages = Set.of(forest.heads.map(head => figures[head].page)).size > 1
  knows_next_page = has_pages and are_numbered_apart(figures, forest.heads)
  var repeats = Repeats { figures, forest, has_pages, knows_next_page }
  for id, figure in figures {
    if has_pages and forest.has_team(id) { repeats.leaders.add(figure.label, id) }
  }

  if figures.all(figure => figure.reference is none) { return repeats }
  teams = Set.of(forest.heads.map(head => (figures[head].label.key(), figures[head].page)))
  for id, figure in figures {
    if figure.reference is none { continue }
    key = figure.label.key()
    for page in figure.typed_numbers() + [figure.page - 1, figure.page + 1] {
      if not repeats.refers_to(figure, page) { continue }
      repeats.pages_in_references.add(page)
      repeats.naming_a_page.add(id)
      if teams.has((key, page)) { repeats.leading_on.add(id) }
    }
  }

  repeats
}

// Whether a figure's reference means this page. Ask this to tie two figures together. To hold a
// reference against a repeat, go by `Figure.typed_numbers`, since "next page" may be meant loosely.
fn Repeats.refers_to(self, figure: Figure, page: Int) -> Bool {
  reference = figure.reference else return false
  reference.numbers.has(page)
    or (@knows_next_page and reference.says_next and page == figure.page + 1)
    or (@knows_next_page and reference.says_previous and page == figure.page - 1)
}

// Whether a figure's reference says "from", or is to an earlier page.
fn Repeats.names_origin(self, figure: Figure) -> Bool {
  figure.says_from()
    or @refers_to(figure, figure.page - 1)
    or figure.typed_numbers().any(number => number < figure.page)
}

// Step 1: the order.

// `awaited` has, for each head, the heads of the trees that are to be joined before its own.
pub data Order { top: Size, awaited: List<List<Size>> }

pub fn Repeats.order(self) -> Order {
  var awaited = List.filled(@figures.size, List<Size>())
  for id, figure in @figures {
    if not @forest.has_team(id) { continue }
    head = @forest.head_of[id] else panic("a figure with a team is in a tree")
    for source in @sources(id) {
      if @figures[source].page != figure.page and (id == head or not @forest.has_team(source)) {
        awaited[head].push_unique(@forest.head_of[source] else panic("a source hangs in a tree"))
      }
    }
  }

  for head in @forest.heads {
    if awaited[head].is_empty() {
      awaited[head] = @earlier_pages_of_team(head).filter(other => not awaited[other].has(head))
    }
  }

  Order { top: @top(awaited), awaited }
}

// The hanging figures that page references say a figure with a team goes on from.
fn Repeats.sources(self, id: Size) -> List<Size> {
  figure = @figures[id]
  if figure.manager is not none and not figure.is_marked() {
    return @sources_of_unmarked_report(id)
  }

  alike = @forest.hanging.alike(figure.label)
  senders = alike.filter(other => @sends_to(other, figure))
  var named =
    @forest.hanging.exact(figure.label).filter(other => @refers_to(figure, @figures[other].page))
  if named.is_empty() {
    named = alike.filter(other => @refers_to(figure, @figures[other].page))
  }

  // Its own reference to a later page may only say where the team goes on.
  goes_on = if figure.says_from() {
    alike.any(
      other => @figures[other].page < figure.page and @refers_to(figure, @figures[other].page)
    )
  } else {
    @leading_on.has(id) or not senders.is_empty()
  }

  senders + named.filter(other => @figures[other].page < figure.page or not goes_on)
}

// Whether the figure `id` says that it goes on to the page of `repeat`.
fn Repeats.sends_to(self, id: Size, repeat: Figure) -> Bool {
  @refers_to(@figures[id], repeat.page) and not @figures[id].says_from()
}

// An unmarked report of a head can be placed before the figure that sends the reader to it, and the
// two still count once. So it only waits if that figure has a peer who could take its place.
fn Repeats.sources_of_unmarked_report(self, id: Size) -> List<Size> {
  report = @figures[id]
  if report.manager != @forest.head_of[id] or not @pages_in_references.has(report.page) {
    return []
  }

  alike = @forest.hanging.alike(report.label)
  alike.filter(sender => @sends_to(sender, report) and alike.any(peer => @is_rival(peer, sender)))
}

fn Repeats.is_rival(self, peer: Size, sender: Size) -> Bool {
  peer != sender
    and @figures[peer].manager == @figures[sender].manager
    and (@figures[peer].is_marked() or @figures[peer].label.key() != @figures[sender].label.key())
}

// Of a team's several pages, one may be tied only to the page before. If its head has lookalikes,
// then that page has to show which of them is meant. Returns the heads of such pages.
fn Repeats.earlier_pages_of_team(self, head: Size) -> List<Size> {
  figure = @figures[head]
  names_origin = @names_origin(figure)
  if not (names_origin or @pages_in_references.has(figure.page)) { return [] }
  alike = Set.of(@forest.hanging.alike(figure.label))
  if alike.size < 2 { return [] }
  @forest.heads.filter(id => {
    other = @figures[id]
    is_tied = (names_origin and @refers_to(figure, other.page))
      or (other.page < figure.page and @refers_to(other, figure.page))
    is_tied
      and other.page != figure.page
      and @forest.hanging.alike(other.label).any(each => alike.has(each))
  })
}

// The first head that hangs in no other tree. If they all do, the top only shares its label. The
// top may head several pages, so one that goes on from another is passed over.
fn Repeats.top(self, awaited: [List<Size>]) -> Size {
  free = @forest.heads.filter(
    head => not @forest.is_any_outside(@forest.hanging.alike(@figures[head].label), head)
  )
  if (free.first_where(head => awaited[head].is_empty()) else free.first()) is some(head) {
    return head
  }

  if @forest.heads.first() is some(head) { return head }
  if @figures is [only] and not only.is_pointer { return 0 }
  spot = @figures.first()?.spot else Spot { row: 0, column: 0 }
  fail Refusal { spot, message: "found no top position with a line down to its reports" }
}

// Step 2: the candidates.

// The positions that a head or a mention could repeat.
fn Repeats.head_candidates(self, so_far: Placement, id: Size) -> List<Size> {
  label = @figures[id].label
  exact = so_far.labels.exact(label)
  forms = so_far.labels.abbreviated(label).filter(
    position => @has_mark_or_team(id) or not so_far.label(position).differs_by_vacancy(label)
  )

  // A head holds out for its whole label, if that hangs in a tree that's yet to be joined.
  takes_any_form = exact.is_empty()
    and not (@forest.has_team(id) and @forest.is_any_outside(@forest.hanging.exact(label), id))
  if takes_any_form { forms } else { exact + @forms_tied_by_reference(so_far, id, exact, forms) }
}

// A manager's reports: the positions that are `known` so far, and the figures that are `drawn` now.
pub data Peers { known: LabelIndex = LabelIndex(), drawn: LabelIndex = LabelIndex() }

// The known reports whose labels are longer or shorter forms of this figure's. Those who are drawn
// beside it are someone else.
pub fn Peers.other_forms(self, so_far: Placement, figure: Figure) -> List<Size> {
  @known.abbreviated(figure.label).filter(position => @drawn.count(so_far.label(position)) == 0)
}

// The positions that a report could repeat.
fn Repeats.report_candidates(self, so_far: Placement, id: Size, peers: Peers) -> List<Size> {
  figure = @figures[id]
  exact = peers.known.exact(figure.label)

  // With no mark and no team, "Ben" repeats "Ben / CFO", but "Clerk" isn't "Senior / Clerk".
  forms = peers.other_forms(so_far, figure).filter(
    position => @has_mark_or_team(id) or so_far.label(position).is_shortened_to(figure.label)
  )
  if exact.is_empty() { return forms }
  tied = @forms_tied_by_reference(so_far, id, exact, forms)
  exact + tied.filter(position => peers.drawn.alike(so_far.label(position)) == [id])
}

fn Repeats.has_mark_or_team(self, id: Size) -> Bool {
  @figures[id].is_marked() or @forest.has_team(id)
}

// Those of `forms` that page references tie to a repeat, and so may win over the `exact` labels.
fn Repeats.forms_tied_by_reference(
  self,
  so_far: Placement,
  id: Size,
  exact: [Size],
  forms: [Size],
) -> List<Size> {
  if not @has_pages or forms.is_empty() { return [] }
  figure = @figures[id]

  // Above a team, "(see page 3)" may only say where the rest of that team is.
  only_leads_on = @leading_on.has(id) and @forest.has_team(id) and not @names_origin(figure)
  seeks_form =
    not only_leads_on and not exact.any(position => @is_named_by(so_far, position, figure))
  forms.filter(
    position => (seeks_form and @is_named_by(so_far, position, figure))
      or (@names_page_of(so_far, position, figure)
        and not @is_drawn_beside(so_far, position, figure))
  )
}

// Whether a position is on a repeat's page under another label, which explains its reference there.
fn Repeats.is_drawn_beside(self, so_far: Placement, position: Size, repeat: Figure) -> Bool {
  (so_far.drawn_as[position] + @leaders.alike(so_far.label(position))).any(
    id => @figures[id].page == repeat.page
      and @figures[id].label.key() != repeat.label.key()
      and @stands_for(so_far, id, position)
  )
}

// Whether a figure that has a position's label in some form is that position. If it isn't placed
// yet, it has to be a head or be below the same manager, and nobody else may have a closer label.
fn Repeats.stands_for(self, so_far: Placement, id: Size, position: Size) -> Bool {
  if so_far.placed[id] is some(found) { return found == position }
  closest = so_far.labels.exact(@figures[id].label)
  if not (closest.is_empty() or closest.has(position)) { return false }
  boss = @figures[id].manager else return true
  so_far.org.positions[position].manager is some(manager)
    and so_far.labels.alike(@figures[boss].label).has(manager)
}

// Step 3: the choice.

// The position that a head or a mention repeats, or none if no position has its name yet.
pub fn Repeats.choose_for_head(self, so_far: Placement, id: Size) -> Size? {
  figure = @figures[id]
  candidates = @head_candidates(so_far, id)
  if candidates.is_empty() { return none }
  left = narrowed(
    @by_references_and_label(so_far, id, candidates),
    position => @may_go_on(so_far, position, figure.page) and so_far.drawn_as[position].size == 1,
  )
  [only] = left else fail unclear(so_far, figure, left)
  only
}

// The known report that a figure repeats, or none if it's another position. Where the label is
// shared, as by three engineers, only a page reference can say that it's the same one.
pub fn Repeats.choose_for_report(self, so_far: Placement, id: Size, peers: Peers) -> Size? {
  figure = @figures[id]
  candidates = @report_candidates(so_far, id, peers)
  tied = candidates.filter(
    position => @names_page_of(so_far, position, figure) or @is_named_by(so_far, position, figure)
  )
  if @by_references_and_label(so_far, id, tied) is [only] { return only }
  [only] = candidates else return none
  if @leads_apart(so_far, only, figure) or peers.drawn.count(figure.label) > 1 {
    none
  } else {
    only
  }
}

// The candidates that page references favor, and of those the ones with the whole label.
fn Repeats.by_references_and_label(
  self,
  so_far: Placement,
  id: Size,
  candidates: [Size],
) -> List<Size> {
  if candidates.size < 2 { return candidates }
  figure = @figures[id]

  // A mention isn't what another position's "(see page 2)" promises, so its own reference comes
  // first. So does one that says where a team is from, since its page may have several teams.
  goes_by_own = not @forest.is_in_tree(id) or @names_origin(figure)
  var left =
    narrowed(candidates, position => goes_by_own and @is_named_by(so_far, position, figure))
  left = narrowed(left, position => @names_page_of(so_far, position, figure))
  left = narrowed(left, position => @is_named_by(so_far, position, figure))
  if left.size < 2 { return left }
  exact = Set.of(so_far.labels.exact(figure.label))
  narrowed(left, position => exact.has(position))
}

// The candidates that pass a test, or all of them if none does.
fn narrowed(candidates: [Size], passes: fn(Size) -> Bool) -> List<Size> {
  passing = candidates.filter(passes)
  if passing.is_empty() { candidates } else { passing }
}

// Whether a position refers to a repeat's page. In a file with no page breaks, an earlier repeat's
// "(from page 1)" doesn't say that more is to come there.
fn Repeats.names_page_of(self, so_far: Placement, position: Size, repeat: Figure) -> Bool {
  ids = so_far.drawn_as[position]
  ids.any(
    id => @refers_to(@figures[id], repeat.page)
      and (id == ids[0] or @figures[id].page != repeat.page)
  )
}

// Whether a repeat refers to a page where the position has a solid line, and isn't just mentioned.
fn Repeats.is_named_by(self, so_far: Placement, position: Size, repeat: Figure) -> Bool {
  so_far.drawn_as[position].any(
    id => @refers_to(repeat, @figures[id].page) and @forest.is_in_tree(id)
  )
}

// Whether a position is marked as drawn elsewhere, and that could be on this page.
fn Repeats.may_go_on(self, so_far: Placement, position: Size, page: Int) -> Bool {
  ids = so_far.drawn_as[position]
  @is_marked(so_far, position)
    and (not @has_pages
      or not ids.any(id => @naming_a_page.has(id))
      or ids.any(id => @refers_to(@figures[id], page)))
}

fn Repeats.is_marked(self, so_far: Placement, position: Size) -> Bool {
  so_far.drawn_as[position].any(id => @figures[id].is_marked())
}

// Whether a position and a figure both give page numbers, and have none in common.
fn Repeats.leads_apart(self, so_far: Placement, position: Size, figure: Figure) -> Bool {
  // In a file with no page breaks, "(see page 3)" and "(from page 2)" may well be one position.
  if figure.says_from() and figure.page == so_far.org.positions[position].page { return false }
  (own, others) = (figure.typed_numbers(), @typed_numbers(so_far, position))
  own.size > 0 and others.size > 0 and not own.any(number => others.has(number))
}

fn Repeats.typed_numbers(self, so_far: Placement, position: Size) -> List<Int> {
  so_far.drawn_as[position].flat_map(id => @figures[id].typed_numbers())
}

pub fn unclear(so_far: Placement, repeat: Figure, candidates: [Size]) -> Refusal {
  places = candidates.map(position => remark.place(so_far.org.positions[position].spot)).join(", ")
  message = "{repeat.quoted()} could repeat any of the positions at {places}; "
    + "add \"(see page {repeat.page})\" to the right one"
  Refusal { spot: repeat.spot, message }
}

// How sure a choice is. Ask these before the repeat is placed.

// Whether a mark ties a repeat to this position, so that no lookalike who turns up later matters.
pub fn Repeats.is_confirmed(self, so_far: Placement, position: Size, repeat: Figure) -> Bool {
  @may_go_on(so_far, position, repeat.page) or @is_named_by(so_far, position, repeat)
}

// Whether the chart itself says that there's a repeat, so that no note has to.
pub fn Repeats.is_announced(self, so_far: Placement, position: Size, repeat: Figure) -> Bool {
  numbers = @typed_numbers(so_far, position)
  its_pages = so_far.drawn_as[position].map(id => @figures[id].page) + numbers
  (@is_marked(so_far, position) and @may_mean(numbers, [repeat.page]))
    or (repeat.is_marked() and @may_mean(repeat.typed_numbers(), its_pages))
}

// Whether a mark that gives these numbers, if any, could be about one of `pages`.
fn Repeats.may_mean(self, numbers: [Int], pages: [Int]) -> Bool {
  not @has_pages or numbers.is_empty() or numbers.any(number => pages.has(number))
}
