// Reads a typed chart as an organization, and accounts for every name on it.
import ./assembly { Assembly }
import ./drawing { Drawing }
import ./figure { Figure, reports_of }
import ./grid { Grid, Spot }
import ./label_index { LabelIndex }
import ./links
import ./lost_pages
import ./org { DottedLine, Org }
import ./page_breaks
import ./pages { Page }
import ./remark { Note, Refusal }

pub data Chart { org: Org, notes: List<Note> }

pub fn read(text: Str) -> Chart {
  all_pages = page_breaks.split(text)
  drawn = drawing.read(all_pages)
  forest = Forest(drawn)
  top = forest.find_top(drawn.figures)
  var whole = Assembly(drawn.figures, forest.reports, top)

  waiting = join_trees(edit whole, drawn.figures, forest, forest.heads.filter(head => head != top))
  join_mentions(edit whole, drawn, forest)
  for id, figure in drawn.figures {
    lost_pages.check_marks(whole.so_far, id, figure, forest.is_in_tree(id))
  }

  if waiting.first() is some(head) { fail second_top(drawn.figures[head], drawn.figures[top]) }
  lost_pages.check_numbers(drawn.figures, whole.so_far.placed)
  whole.check_guesses()
  var whole_org = whole.so_far.org
  dotted_notes = add_dotted(edit whole_org, drawn, whole.so_far.placed)
  lost_pages.check_next_pages(drawn.figures, whole.so_far.drawn_as, has_breaks: all_pages.size > 1)
  charted = whole.so_far.drawn_as.flat_map(ids => ids.map(id => drawn.figures[id].page))
  notes = drawn.notes
    + whole.notes
    + left_out(drawn.figures, whole.so_far.placed)
    + dotted_notes
    + shared_labels(whole, drawn.figures)
    + title_notes(all_pages)
    + lost_pages.notes(all_pages, charted)
  Chart { org: whole_org, notes: remark.in_order(notes) }
}

// Joins the trees below `heads`, and returns those that fit nowhere. Pages may be out of order, so
// a tree waits for those that it's known to go on from, and one that doesn't fit yet is tried
// again.
fn join_trees(
  edit whole: Assembly,
  figures: [Figure],
  forest: Forest,
  take heads: List<Size>,
) -> List<Size> {
  var waiting = heads, is_stuck = false
  loop {
    var unjoined = List<Size>()
    for head in waiting {
      // References can go around in a circle, and then one tree has to go first.
      is_ready = is_stuck or forest.awaited[head].all(id => whole.so_far.placed[id] is not none)
      may_abbreviate = not forest.is_elsewhere(forest.hanging.exact(figures[head].label), head)
      if is_ready and whole.join(head, may_abbreviate) {
        is_stuck = false
      } else {
        unjoined.push(head)
      }
    }

    if is_stuck { return unjoined }
    is_stuck = unjoined.size == waiting.size
    waiting = unjoined
  }
}

// The trees that a drawing's solid lines make.
data Forest {
  reports: List<List<Size>>,
  heads: List<Size> = [],  // The figures that have reports, and no manager.
  head_of: List<Size?>,
  hanging: LabelIndex = LabelIndex(),  // The figures that have a manager.
  meant_pages: Set<Int>,               // Those that any reference gives.
  // For each head, the heads of the trees that page numbers say it goes on from.
  awaited: List<List<Size>>,
}

fn Forest.new(drawn: Drawing) -> Forest {
  var forest = Forest {
    reports: reports_of(drawn.figures),
    head_of: List<Size?>.filled(drawn.figures.size, none),
    meant_pages: Set.of(drawn.figures.flat_map(figure => figure.meant_pages)),
    awaited: List.filled(drawn.figures.size, List<Size>()),
  }

  for head, figure in drawn.figures {
    if figure.manager is not none { forest.hanging.add(figure.label, head) }
    if figure.manager is not none or forest.reports[head].is_empty() { continue }
    forest.heads.push(head)
    var waiting: List<Size> = [head]
    while waiting.pop() is some(id) {
      forest.head_of[id] = head
      waiting.extend(forest.reports[id])
    }
  }

  for id, figure in drawn.figures {
    if figure.manager is not none and not forest.is_in_tree(id) {
      fail Refusal {
        spot: figure.spot,
        message: "the solid lines above {figure.quoted()} go around in a loop",
      }
    }
  }

  for id in 0..drawn.figures.size { forest.add_awaited(drawn.figures, id) }
  for head in copy forest.heads {
    if forest.awaited[head].is_empty() {
      forest.awaited[head] = forest.earlier_heads(drawn.figures, head)
    }
  }

  forest
}

fn Forest.add_awaited(edit self, figures: [Figure], id: Size) {
  (figure, head) = (figures[id], @head_of[id] else return)
  if @reports[id].is_empty() { return }
  for other in @originals(figures, id) {
    if figures[other].page != figure.page and (id == head or @reports[other].is_empty()) {
      @awaited[head].push_unique(@head_of[other] else panic("a figure that hangs is in a tree"))
    }
  }
}

fn points_to(pointer: Figure, figure: Figure) -> Bool {
  pointer.refers_to(figure.page) and not pointer.says_from()
}

// The figures that page references say one with a team goes on from, and that have to be joined
// first.
fn Forest.originals(self, figures: [Figure], id: Size) -> List<Size> {
  figure = figures[id]
  if figure.manager is not none and not figure.is_marked() {
    if figure.manager != @head_of[id] or not @meant_pages.has(figure.page) { return [] }
    return @contested(figures, figure)
  }

  alike = @hanging.alike(figure.label)
  pointing = alike.filter(other => points_to(figures[other], figure))
  var referred = @hanging.exact(figure.label).filter(other => figure.refers_to(figures[other].page))
  if referred.is_empty() {
    referred = alike.filter(other => figure.refers_to(figures[other].page))
  }

  // Its own reference to a later page may only say where the team goes on.
  goes_on = if figure.says_from() {
    alike.any(other => figures[other].page < figure.page and figure.refers_to(figures[other].page))
  } else {
    figure.leads_on or not pointing.is_empty()
  }

  pointing + referred.filter(other => figures[other].page < figure.page or not goes_on)
}

// An unmarked report, below a manager who is drawn again, may be joined before the one that points
// to it. These are the pointers that have to go first, since a peer could take their place.
fn Forest.contested(self, figures: [Figure], report: Figure) -> List<Size> {
  alike = @hanging.alike(report.label)
  alike.filter(
    id => points_to(figures[id], report)
      and alike.any(
        peer => peer != id
          and figures[peer].manager == figures[id].manager
          and (figures[peer].is_marked() or figures[peer].label.key() != figures[id].label.key())
      )
  )
}

// Of a team on several pages, one may be tied only to the page before. If its head has lookalikes,
// then that page has to show which of them is meant.
fn Forest.earlier_heads(self, figures: [Figure], head: Size) -> List<Size> {
  figure = figures[head]
  if not (figure.names_origin() or @meant_pages.has(figure.page)) { return [] }
  alike = Set.of(@hanging.alike(figure.label))
  if alike.size < 2 { return [] }
  @heads.filter(id => {
    other = figures[id]
    is_tied = (figure.names_origin() and figure.refers_to(other.page))
      or (other.page < figure.page and other.refers_to(figure.page))
    is_tied
      and other.page != figure.page
      and not @awaited[id].has(head)
      and @hanging.alike(other.label).any(each => alike.has(each))
  })
}

fn Forest.is_in_tree(self, id: Size) -> Bool { @head_of[id] is not none }

fn Forest.is_elsewhere(self, ids: [Size], head: Size) -> Bool {
  ids.any(id => @head_of[id] != head)
}

// The first head that hangs in no other tree. If they all do, the top only shares its label. The
// top may head several pages, so one that goes on from another is passed over.
fn Forest.find_top(self, figures: [Figure]) -> Size {
  free = @heads.filter(head => not @is_elsewhere(@hanging.alike(figures[head].label), head))
  if (free.first_where(head => @awaited[head].is_empty()) else free.first()) is some(head) {
    return head
  }

  if @heads.first() is some(head) { return head }
  if figures is [only] and not only.is_pointer { return 0 }
  spot = figures.first()?.spot else Spot { row: 0, column: 0 }
  fail Refusal { spot, message: "found no top position with a line down to its reports" }
}

// A name with no solid line may stand for a position on another page, as at a dotted line's end.
fn join_mentions(edit whole: Assembly, drawn: Drawing, forest: Forest) {
  dotted = drawn.dotted_ends()
  for id, figure in drawn.figures {
    if whole.so_far.placed[id] is not none or forest.is_in_tree(id) or figure.is_pointer {
      continue
    }

    if dotted.has(id) or figure.is_marked() { _ = whole.join(id, may_abbreviate: true) }
  }
}

fn second_top(figure: Figure, top: Figure) -> Refusal {
  message = "{figure.quoted()} has no solid-line manager, and doesn't repeat a position under "
    + "the top, {top.quoted()}"
  Refusal { spot: figure.spot, message }
}

fn left_out(figures: [Figure], placed: [Size?]) -> List<Note> {
  var notes = List<Note>()
  for id, figure in figures {
    if placed[id] is not none or figure.is_pointer { continue }
    notes.push(Note {
      spot: figure.spot,
      message: "left out {figure.quoted()}, which no line joins to the chart",
    })
  }

  notes
}

// A title beside a page number is left out, with the notes that it would get on a page of its own.
fn title_notes(all_pages: [Page]) -> List<Note> {
  titles = drawing.read(all_pages
    .filter_map(page => page.printed)
    .map(printed => Page { number: printed.number, grid: Grid([printed.title], printed.row) }))

  titles.notes
    + left_out(titles.figures, List<Size?>.filled(titles.figures.size, none))
    + titles.dotted.map(link => links.unjoined_line(link.spot))
}

fn shared_labels(whole: Assembly, figures: [Figure]) -> List<Note> {
  whole.so_far.labels.duplicates().map(ids => {
    second = figures[whole.so_far.drawn_as[ids[1]][0]]
    Note {
      spot: second.spot,
      message: "counted {second.quoted()} as {ids.size} separate positions",
    }
  })
}

// Of two names that are drawn level, the one nearer the top of the organization is the manager.
// Returns a note for each line that's left out.
fn add_dotted(edit whole: Org, drawn: Drawing, placed: [Size?]) -> List<Note> {
  // Dotted lines add nobody, and change nobody's manager.
  claim whole.positions == (old whole).positions

  // None that reaches a position is lost, and the rest get notes.
  claim if succeeds {
    every link in drawn.dotted {
      match (placed.get(link.upper), placed.get(link.lower)) {
        (some(some(upper)), some(some(lower))) => whole.dotted.has(org.pair(upper, lower))
        (some(none), some(none)) => any note in result { note.spot == link.spot }
        else => false
      }
    }
  }

  depths = whole.depths()
  var notes = List<Note>()
  for link in drawn.dotted {
    // A dotted line in a legend has no position at either end.
    if placed[link.upper] is none and placed[link.lower] is none {
      // One that branches is several links, and gets one note.
      if notes.last()?.spot != link.spot { notes.push(links.unjoined_line(link.spot)) }
      continue
    }

    upper = placed[link.upper] else fail only_dotted(drawn.figures[link.upper])
    lower = placed[link.lower] else fail only_dotted(drawn.figures[link.lower])
    if upper == lower {
      fail Refusal {
        spot: link.spot,
        message: "this dotted line joins {drawn.figures[link.upper].quoted()} to itself",
      }
    }

    is_reversed = link.is_level and depths[lower] < depths[upper]
    (manager, report) = if is_reversed { (lower, upper) } else { (upper, lower) }
    is_between_peers = link.is_level and depths[lower] == depths[upper]
    whole.add_dotted(DottedLine { manager, report, is_between_peers })
    if not is_between_peers and whole.dotted.get(org.pair(upper, lower))?.manager != manager {
      message = "left out a dotted line, which is already drawn the other way around"
      notes.push(Note { spot: link.spot, message })
    }
  }

  notes
}

fn only_dotted(figure: Figure) -> Refusal {
  Refusal {
    spot: figure.spot,
    message: "{figure.quoted()} has a dotted line, but no solid-line manager",
  }
}
