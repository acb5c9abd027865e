// Looks for signs that a file lacks some of its pages.
import ../grid { Spot }
import ../remark { Note, Refusal }
import ./figure { Figure, are_numbered_apart }
import ./forest { Forest }
import ./links
import ./pages { Page }
import ./placement { Placement }

// A page reference, or a solid line that runs out, promises that the position goes on elsewhere.
// If it doesn't, part of the organization is missing.
pub fn check_marks(figures: [Figure], forest: Forest, whole: Placement) {
  for id, figure in figures {
    is_repeated = whole.placed[id] is some(position) and whole.drawn_as[position].size > 1
    for stub in figure.stubs {
      is_ornament = stub.is_flat and not forest.is_in_tree(id)
      if not (is_ornament or (is_repeated and stub.style == :solid)) {
        fail links.leads_nowhere(stub.spot)
      }
    }

    if figure.reference is not none and forest.is_in_tree(id) and not is_repeated {
      message = "{figure.quoted()} refers to another page, but isn't drawn anywhere else"
      fail Refusal { spot: figure.spot, message }
    }
  }
}

// Refuses a reference to a page number that the file lacks. A file with no page breaks is all one
// page, so its references can't be checked by number.
pub fn check_numbers(figures: [Figure], placed: [Size?]) {
  var charted = Set<Int>(), covers = Set<Int>()
  for id, figure in figures {
    // Later words with no position may be just the rest of a footer, so they aren't a page.
    if placed[id] is not none {
      charted.add(figure.page)
    } else if charted.is_empty() {
      covers.add(figure.page)
    }
  }

  if charted.size == 1 { return }
  for id, figure in figures {
    missing = figure.typed_numbers().filter(page => not (charted.has(page) or covers.has(page)))
    if placed[id] is not none and missing.first() is some(page) {
      fail Refusal {
        spot: figure.spot,
        message: "{figure.quoted()} refers to page {page}, which isn't in the file",
      }
    }
  }
}

// Refuses a position that says "next page" on the last page that has any. `drawn_as` has each
// position's figures. With no page breaks, the position itself has to go on further down.
pub fn check_next_pages(figures: [Figure], drawn_as: [List<Size>], has_breaks: Bool) {
  charted = drawn_as.flat_map(ids => ids)

  // Pages go by their numbers, unless two have the same one.
  goes_by_number = are_numbered_apart(figures, charted)
  ranks = figures.map(figure => if goes_by_number { figure.page } else { figure.page_start })
  last = charted.map(id => ranks[id]).max()
  for ids in drawn_as {
    lowest = ids.map(id => figures[id].spot.row).max()
    for id in ids {
      figure = figures[id]
      is_last = if has_breaks { ranks[id] == last } else { figure.spot.row == lowest }
      if figure.says_next() and is_last {
        message = "{figure.quoted()} refers to the next page, but no later page has a position"
        fail Refusal { spot: figure.spot, message }
      }
    }
  }
}

// The note for the pages that "Page 2 of 5" promises, if the file lacks any. `charted` has the
// numbers of the pages with a position.
pub fn notes(all: [Page], charted: [Int]) -> List<Note> {
  totals = all.filter_map(page => {
    printed = try page.printed
    some((try printed.total, printed.row))
  })

  (total, row) = totals.max() else return []
  runs = gaps(charted + numbers_in(all), total)
  if runs.is_empty() { return [] }
  named = runs.map(((from, to)) => if from == to { "{from}" } else { "{from}-{to}" }).join(", ")
  is_one = runs is [(from, to)] and from == to
  subject = if is_one { "page {named} is" } else { "pages {named} are" }
  [Note { spot: Spot { row, column: 0 }, message: "{subject} missing from the file" }]
}

// The first and last of each run of numbers, from 1 to `total`, that aren't `present`.
fn gaps(present: [Int], total: Int) -> List<(Int, Int)> {
  var runs = List<(Int, Int)>(), next = 1
  for number in present.filter(each => each <= total).sorted() + [total + 1] {
    if number > next { runs.push((next, number - 1)) }
    next = number + 1
  }

  runs
}

// The printed numbers, and those of the pages that form feeds alone set apart. Other words next to
// a number are the rest of its header or footer, and a form feed at either end begins no page.
fn numbers_in(all: [Page]) -> List<Int> {
  var numbers = List<Int>(), is_front = true
  if has_unparted_cover(all) { numbers.push(all[0].number) }
  for index, page in all {
    if page.printed is some(printed) {
      // The printed numbers may not count the covers.
      if is_front { numbers.retain(number => number < printed.number) }
      is_front = false
      numbers.push(printed.number)
    } else if (index == 0 or all[index - 1].printed is none)
        and (0 < index < all.size - 1 or not page.grid.typed_lines().is_empty()) {
      numbers.push(max(page.number, (numbers.last() else 0) + 1))
    }
  }

  numbers
}

// Words above the first number are a cover even with no form feed, unless they're a title that's
// above another number too.
fn has_unparted_cover(all: [Page]) -> Bool {
  words = all[0].grid.typed_lines()
  all[0].printed is not none
    and not words.is_empty()
    and not all[1..].any(
      page => page.printed is not none and page.grid.typed_lines().last_items(words.size) == words
    )
}
