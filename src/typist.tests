// Types an organization out as a chart, for tests to read back. It shares no code with the reader.
import ./paper { Paper }

// Each hire joins below someone who is already there. Person 0 is the top.
pub data Hire { boss: u8, is_assistant: Bool, has_title: Bool, starts_page: Bool }

// `joint` is where a stem crosses a shared line, `tee` where it ends on one, and `corner` where a
// report hangs.
pub table Typeface | bar: Char | dash: Char | joint: Char | tee: Char | corner: Char
    | left_end: Char | right_end: Char {
  plus       | '|' | '-' | '+' | '+' | '+' | '+' | '+'
  dashes     | '|' | '-' | '-' | '-' | '-' | '-' | '-'
  underscore | '|' | '_' | '|' | '|' | '_' | '_' | '_'
  drawing    | '│' | '─' | '┼' | '┴' | '┬' | '┌' | '┐'
}

// The columns between two teams, and the rows of each upright line.
pub table Spacing | gap: Int | stem: Int {
  tight           | 2        | 1
  roomy           | 9        | 3
}

pub type Break = form_feed | header | blank_lines

pub data Habits {
  typeface: Typeface,
  spacing: Spacing,
  is_centered: Bool,
  is_boxed: Bool,
  page_break: Break,
  marks_pages: Bool,
}

pub data Typist { hires: List<Hire>, habits: Habits }

pub fn Typist.size(self) -> Int { @hires.size + 1 }

pub fn Typist.boss(self, person: Int) -> Int { Int(@hires[person - 1].boss) % person }

pub fn Typist.is_assistant(self, person: Int) -> Bool {
  person > 0 and @hires[person - 1].is_assistant
}

pub fn Typist.name(self, person: Int) -> List<Text> {
  if person > 0 and @hires[person - 1].has_title {
    ["J.-P. N{person}x", "V.P. - Sales & Ads"]
  } else {
    ["N{person}x"]
  }
}

fn Typist.team(self, person: Int) -> List<Int> {
  var team = List<Int>()
  for other in 1..@size() {
    if @boss(other) == person { team.push(other) }
  }

  team
}

// An assistant's own staff always go on another page.
fn Typist.starts_page(self, person: Int) -> Bool {
  person > 0
    and not @team(person).is_empty()
    and (@hires[person - 1].starts_page or @is_assistant(person))
}

pub fn Typist.chart(self) -> Text {
  var text = "", page = 0
  for head in 0..@size() {
    if head > 0 and not @starts_page(head) { continue }
    page += 1
    text.add(match @habits.page_break {
      :form_feed => "\u{c}"
      :header => "--- Page {page} ---\n"
      :blank_lines => "\n\n"
    })

    text.add(@type_team(head, is_head: true).text())
  }

  text
}

// A team, with its manager's name at row 0, and the stem below that in column 0.
fn Typist.type_team(self, person: Int, is_head: Bool) -> Paper {
  var paper = @type_name(person, is_head)
  if @starts_page(person) and not is_head { return paper }
  team = @team(person)
  reports = team.filter(other => not @is_assistant(other))
  var row = paper.bottom + 1, stem_end = paper.bottom
  stem_start = copy row
  for index, assistant in team.filter(other => @is_assistant(other)) {
    stem_end = @type_assistant(
      edit paper,
      assistant,
      row + 1,
      is_left: @habits.is_centered and index % 2 == 1,
    )
    row = paper.bottom + 1
  }

  if not reports.is_empty() {
    stem_end = row + @habits.spacing.stem - 1
    @type_reports(
      edit paper,
      reports.map(report => @type_team(report, is_head: false)),
      stem_end + 1,
    )
  }

  for each in stem_start..=stem_end { paper.put(each, 0, @habits.typeface.bar) }
  paper
}

// Returns the row of the line to the assistant.
fn Typist.type_assistant(self, edit paper: Paper, person: Int, top: Int, is_left: Bool) -> Int {
  name = @type_name(person, is_head: false)
  paper.paste(name, top, if is_left { -5 - name.right } else { 5 - name.left })
  spur = top + if @habits.is_boxed { 1 } else { 0 }
  for column in 1..4 {
    paper.put(spur, if is_left { -column } else { column }, @habits.typeface.dash)
  }

  spur
}

// Hangs some teams from a shared line in `row`.
fn Typist.type_reports(self, edit paper: Paper, teams: [Paper], row: Int) {
  (face, spacing) = (@habits.typeface, @habits.spacing)
  var drops: List<Int> = [0]
  for index in 1..teams.size {
    drops.push(drops[index - 1] + teams[index - 1].right + spacing.gap + 1 - teams[index].left)
  }

  span = drops[teams.size - 1]
  first = if @habits.is_centered { -span / 2 } else { 0 }
  for column in first..=first + span { paper.put(row, column, face.dash) }
  for index, team in teams {
    column = first + drops[index]
    paper.put(row, column, face.corner)
    for each in 1..=spacing.stem { paper.put(row + each, column, face.bar) }
    paper.paste(team, row + spacing.stem + 1, column)
  }

  is_on_drop = drops.has(-first)
  paper.put(row, 0, if is_on_drop { face.joint } else { face.tee })
  if @habits.is_centered and span > 0 {
    paper.put(row, first, face.left_end)
    paper.put(row, first + span, face.right_end)
  } else if @habits.is_centered {
    paper.put(row, 0, face.bar)
  }
}

fn Typist.type_name(self, person: Int, is_head: Bool) -> Paper {
  var lines = @name(person)
  if @habits.marks_pages and @starts_page(person) {
    lines.push(if is_head { "(cont.)" } else { "(see next page)" })
  }

  widest = lines.map(line => line.size).max() else panic("a name has a line")
  lines = lines.map(
    line => line.pad_start(
      if @habits.is_centered { line.size + widest / 2 - line.size / 2 } else { 4 }
    )
  )
  var left = if @habits.is_centered { -(widest / 2) } else { -3 }
  if @habits.is_boxed {
    width = max(widest, 4)
    rule = "+{"-".repeat(width + 2)}+"
    lines = [rule] + lines.map(line => "| {line.pad_end(width)} |") + [rule]
    if @habits.is_centered { left -= 2 }
  }

  var paper = Paper {}
  for row, line in lines {
    for column, c in line.char_list() { paper.put(row, left + column, c) }
  }

  paper
}
