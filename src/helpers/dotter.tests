// Draws a dotted line between two names on a typed page. The line may cross solid ones squarely,
// and otherwise keeps clear of everything, so that a person would be in no doubt about it.
import random
import ./paper { Paper, Patch }

pub table Dots | across: Char | is_spaced: Bool | down: Char | corner: Char {
  dots         | '.'          | false           | ':'        | '.'
  colons       | '.'          | false           | ':'        | ':'
  only_dots    | '.'          | false           | '.'        | '.'
  spaced       | '.'          | true            | ':'        | '+'
  dashes       | '-'          | true            | ':'        | '+'
  drawing      | '┄'          | false           | '┆'        | '+'
}

type Point = (Int, Int)

// Where a line begins or ends, and the step that leads away from the name.
data End { at: Point, outward: Point }

// Returns false, and draws nothing, if no way is found.
pub fn draw(edit paper: Paper, edit rng: random.Rng, one: Patch, other: Patch, dots: Dots) -> Bool {
  for _ in 0..40 {
    (start, end) = (end_at(paper, edit rng, one), end_at(paper, edit rng, other))
    runs = runs_between(paper, edit rng, start, end) else continue
    if not is_clear(paper, runs, [one, other]) { continue }
    for run in runs { type_run(edit paper, run, dots) }
    for run in runs[1..] { paper.put(run[0].0, run[0].1, dots.corner) }
    return true
  }

  false
}

// Each side of a name has one row for a line, since two lines there would make it two names.
fn end_at(paper: Paper, edit rng: random.Rng, patch: Patch) -> End {
  side_row = patch.first_row + patch.person % (patch.last_row - patch.first_row + 1)
  (row, outward) = [
    (side_row, (0, -1)),
    (side_row, (0, 1)),
    (patch.top, (-1, 0)),
    (patch.bottom, (1, 0)),
  ][rng.below(4)]
  typed = List
    .filled_by(patch.right - patch.left + 1, at => patch.left + at)
    .filter(column => paper.at(row, column) != ' ' and not paper.dotted.has((row, column)))
  at = match outward.1 {
    -1 => (row, typed[0] - 2)
    1 => (row, typed[typed.size - 1] + 2)
    else => (row + outward.0, typed[rng.between(1, typed.size - 2)])
  }

  End { at, outward }
}

// The straight runs of a line with up to two corners. A corner is in both of its runs.
fn runs_between(paper: Paper, edit rng: random.Rng, start: End, end: End) -> List<List<Point>>? {
  (from, to) = (start.at, end.at)
  (row, column) =
    (rng.between(0, paper.bottom + 3), rng.between(min(from.1, to.1) - 12, max(from.1, to.1) + 12))
  corners: List<Point> = match (start.outward.0 == 0, end.outward.0 == 0) {
    (true, true) => if from.0 == to.0 { [] } else { [(from.0, column), (to.0, column)] }
    (false, false) => if from.1 == to.1 { [] } else { [(row, from.1), (row, to.1)] }
    (true, false) => [(from.0, to.1)]
    (false, true) => [(to.0, from.1)]
  }

  points = [from] + corners + [to]
  last = points.size - 1
  if toward(from, points[1]) != start.outward or toward(to, points[last - 1]) != end.outward {
    return none
  }

  List.filled_by(last, index => run_between(points[index], points[index + 1]))
}

fn toward(from: Point, to: Point) -> Point { ((to.0 - from.0).sign(), (to.1 - from.1).sign()) }

fn run_between(from: Point, to: Point) -> List<Point> {
  (down, across) = toward(from, to)
  size = (to.0 - from.0).abs() + (to.1 - from.1).abs() + 1
  List.filled_by(size, step => (from.0 + step * down, from.1 + step * across))
}

fn is_flat(run: [Point]) -> Bool { run[0].0 == run[run.size - 1].0 }

fn is_clear(paper: Paper, runs: [List<Point>], ends: [Patch]) -> Bool {
  if runs.any(run => run.any(point => point.0 < 0)) { return false }

  // Two corners that touch would have no line down between them.
  if runs is [_, [_, _], _] { return false }
  for run in runs[1..] {
    if not around(paper, run[0], 1, 2, []).all(c => c == ' ') { return false }
  }

  runs.all(run => {
    // Each stretch between corners and crossings is long enough to see, as one dash alone isn't.
    (is_across, least) = if is_flat(run) { (true, 6) } else { (false, 2) }
    var free = 0
    for point in run {
      near = if is_across {
        around(paper, point, 1, 0, ends)
      } else {
        around(paper, point, 0, 2, [])
      }

      is_crossing = near.all(c => if is_across { c is '|' | '│' } else { c is '-' | '_' | '─' })
      if is_crossing and free >= least {
        free = 0
      } else if near.all(c => c == ' ') {
        free += 1
      } else {
        return false
      }
    }

    free >= least
  })
}

// What's typed near a point, with any name as "x". The lines of `beside` may be just above or
// below.
fn around(paper: Paper, point: Point, rows: Int, columns: Int, beside: [Patch]) -> List<Char> {
  var near = List<Char>()
  for row in point.0 - rows..=point.0 + rows {
    for column in point.1 - columns..=point.1 + columns {
      c = paper.at(row, column)
      is_own = beside.any(patch => patch.has(row, column) and patch.has(point.0, point.1))
      near.push(
        if paper.dotted.has((row, column)) {
          ':'
        } else if is_own and (c == ' ' or row != point.0) {
          ' '
        } else if paper.patches.any(patch => patch.has(row, column)) {
          'x'
        } else {
          c
        }
      )
    }
  }

  near
}

// A flat line passes behind a solid one, and an upright line is typed over it.
fn type_run(edit paper: Paper, run: [Point], dots: Dots) {
  for step, (row, column) in run {
    paper.dotted.add((row, column))
    if not is_flat(run) {
      paper.put(row, column, dots.down)
    } else if paper.at(row, column) == ' ' and (step % 2 == 0 or not dots.is_spaced) {
      paper.put(row, column, dots.across)
    }
  }
}
