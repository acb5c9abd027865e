// Types an organization out as a chart, for tests to read back. It shares no code with the reader.

// Each hire joins below someone who is already there. Person 0 is the top.
pub data Hire { boss: u8, is_assistant: Bool, has_title: Bool, starts_page: Bool }

pub table Typeface | bar: Char | dash: Char | joint: Char | corner: Char {
  plus             | '|'       | '-'        | '+'         | '+'
  dashes           | '|'       | '-'        | '-'         | '-'
  underscore       | '|'       | '_'        | '|'         | '_'
  drawing          | '│'       | '─'        | '┼'         | '┬'
}

pub type Break = form_feed | header | blank_lines

pub data Habits { typeface: Typeface, is_boxed: Bool, page_break: Break, marks_pages: Bool }

pub data Typist { hires: List<Hire>, habits: Habits }

pub fn Typist.size(self) -> Int { @hires.size + 1 }

pub fn Typist.boss(self, person: Int) -> Int { Int(@hires[person - 1].boss) % person }

pub fn Typist.is_assistant(self, person: Int) -> Bool {
  person > 0 and @hires[person - 1].is_assistant
}

pub fn Typist.name(self, person: Int) -> List<Text> {
  if person > 0 and @hires[person - 1].has_title {
    ["J.-P. N{person}x", "V.P. - Sales & Ads"]
  } else {
    ["N{person}x"]
  }
}

fn Typist.team(self, person: Int) -> List<Int> {
  var team = List<Int>()
  for other in 1..@size() {
    if @boss(other) == person { team.push(other) }
  }

  team
}

// An assistant's own staff always go on another page.
fn Typist.starts_page(self, person: Int) -> Bool {
  person > 0
    and not @team(person).is_empty()
    and (@hires[person - 1].starts_page or @is_assistant(person))
}

pub fn Typist.chart(self) -> Text {
  var text = "", page = 0
  for head in 0..@size() {
    if head > 0 and not @starts_page(head) { continue }
    page += 1
    text.add(match @habits.page_break {
      :form_feed => "\u{c}"
      :header => "--- Page {page} ---\n"
      :blank_lines => "\n\n"
    })

    var paper = Paper {}
    _ = @type_team(edit paper, head, 0, 0, is_head: true)
    for row in paper.rows { text.add(row.map(c => "{c}").join("") + "\n") }
  }

  text
}

// Types a team with its top left corner there, and returns the column where the next may begin.
fn Typist.type_team(
  self,
  edit paper: Paper,
  person: Int,
  top: Int,
  left: Int,
  is_head: Bool,
) -> Int {
  face = @habits.typeface
  stem = left + 3
  var (row, right) = @type_name(edit paper, person, top, left, is_head)
  if @starts_page(person) and not is_head { return right + 2 }

  for assistant in @team(person).filter(other => @is_assistant(other)) {
    (below, edge) = @type_name(edit paper, assistant, row + 1, stem + 5, is_head: false)
    for each in row..below { paper.put(each, stem, face.bar) }
    spur = row + if @habits.is_boxed { 2 } else { 1 }
    for column in stem + 1..stem + 4 { paper.put(spur, column, face.dash) }
    if not @team(person).any(other => other > assistant or not @is_assistant(other)) {
      for each in spur + 1..below { paper.put(each, stem, ' ') }
    }

    row = below
    right = max(right, edge)
  }

  var next = left, last_drop = stem
  for report in @team(person).filter(other => not @is_assistant(other)) {
    drop = next + 3
    paper.put(row, stem, face.bar)
    for column in last_drop + 1..drop { paper.put(row + 1, column, face.dash) }
    paper.put(row + 1, drop, if drop == stem { face.joint } else { face.corner })
    paper.put(row + 2, drop, face.bar)
    last_drop = drop
    next = @type_team(edit paper, report, row + 3, next, is_head: false)
  }

  max(right + 2, next)
}

// Returns the row below the name, and the column after it.
fn Typist.type_name(
  self,
  edit paper: Paper,
  person: Int,
  top: Int,
  left: Int,
  is_head: Bool,
) -> (Int, Int) {
  var lines = @name(person).map(line => line.pad_start(4))
  if @habits.marks_pages and @starts_page(person) {
    lines.push(if is_head { "(cont.)" } else { "(see next page)" })
  }

  width = lines.map(line => line.size).max() else 0
  if @habits.is_boxed {
    rule = "+{"-".repeat(width + 2)}+"
    lines = [rule] + lines.map(line => "| {line.pad_end(width)} |") + [rule]
  }

  for row, line in lines {
    for column, c in line.char_list() { paper.put(top + row, left + column, c) }
  }

  (top + lines.size, left + width + if @habits.is_boxed { 4 } else { 0 })
}

data Paper { rows: List<List<Char>> = [] }

fn Paper.put(edit self, row: Int, column: Int, c: Char) {
  @rows.grow_to(row + 1, [])
  @rows[row].grow_to(column + 1, ' ')
  @rows[row][column] = c
}
