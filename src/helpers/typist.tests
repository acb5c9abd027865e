// Types an organization out as a chart, for tests to read back. It shares no code with the reader.
import random
import ./dotter { Dots }
import ./paper { Paper, Patch }

// Each hire joins below someone who is already there. Person 0 is the top.
pub data Hire { boss: u8, is_assistant: Bool, naming: Naming, paging: Paging }

// The last two are labels that several may share.
pub type Naming = name | name_and_title | clerk | team_lead

// Where someone's team is typed. With `under_manager`, its page begins with their own manager.
pub type Paging = same_page | own_page | under_manager

// How both ends of a continuation say so. With `mixed`, some are numbered and the rest unmarked.
pub type Marks = unmarked | worded | numbered | mixed

// `joint` is where a stem crosses a shared line, `tee` where it ends on one, and `corner` where a
// report hangs.
pub table Typeface | bar: Char | dash: Char | joint: Char | tee: Char | corner: Char
    | left_end: Char | right_end: Char {
  plus       | '|' | '-' | '+' | '+' | '+' | '+' | '+'
  dashes     | '|' | '-' | '-' | '-' | '-' | '-' | '-'
  underscore | '|' | '_' | '|' | '|' | '_' | '_' | '_'
  drawing    | '│' | '─' | '┼' | '┴' | '┬' | '┌' | '┐'
}

// The columns between two teams, and the rows of each upright line.
pub table Spacing | gap: Int | stem: Int {
  tight           | 2        | 1
  roomy           | 9        | 3
}

pub type Break = form_feed | header | blank_lines

pub data Habits {
  typeface: Typeface,
  spacing: Spacing,
  is_centered: Bool,
  is_boxed: Bool,
  page_break: Break,
  marks: Marks,
  shuffle: u8?,  // A seed for the order of the pages.
}

// A dotted line that's wanted between two people. It's drawn if there's room for it.
pub data Wish { one: u8, other: u8, dots: Dots, seed: u8 }

pub data Typist { hires: List<Hire>, habits: Habits, wishes: List<Wish> = [] }

pub fn Typist.size(self) -> Int { @hires.size + 1 }

pub fn Typist.boss(self, person: Int) -> Int { Int(@hires[person - 1].boss) % person }

pub fn Typist.is_assistant(self, person: Int) -> Bool {
  person > 0 and @hires[person - 1].is_assistant
}

pub fn Typist.name(self, person: Int) -> List<Text> {
  match if person == 0 { Naming.name } else { @hires[person - 1].naming } {
    :name => ["N{person}x"]
    :name_and_title => ["J.-P. N{person}x", "V.P. - Sales & Ads"]
    :clerk => ["Clerk"]
    :team_lead => ["Team", "Lead"]
  }
}

pub fn Typist.everyone(self) -> List<Int> { List.filled_by(@size(), person => person) }

pub fn Typist.has_lookalike(self, person: Int) -> Bool {
  @everyone().count(other => @name(other) == @name(person)) > 1
}

// Whether the pages have numbers, and the marks give them.
pub fn Typist.has_numbers(self) -> Bool {
  @habits.marks is :numbered | :mixed and @habits.page_break != :blank_lines
}

pub fn Typist.is_unmarked(self, person: Int) -> Bool {
  @habits.marks == :unmarked or (@habits.marks == :mixed and @has_numbers() and person % 3 == 1)
}

fn Typist.team(self, person: Int) -> List<Int> {
  var team = List<Int>()
  for other in 1..@size() {
    if @boss(other) == person { team.push(other) }
  }

  team
}

// An assistant's own staff always go on another page.
pub fn Typist.starts_page(self, person: Int) -> Bool {
  person > 0
    and not @team(person).is_empty()
    and (@hires[person - 1].paging != :same_page or @is_assistant(person))
}

// Nothing would say which lookalike the repeated manager is, or that a lookalike below that manager
// isn't one more, except a page number.
pub fn Typist.repeats_manager(self, person: Int) -> Bool {
  @starts_page(person)
    and @hires[person - 1].paging == :under_manager
    and not @is_assistant(person)
    and not @has_lookalike(@boss(person))
    and ((@has_numbers() and not @is_unmarked(person)) or not @has_lookalike(person))
}

// Those whose teams begin a page, in the order of their pages. Marks such as "(see next page)"
// would be untrue in another order.
fn Typist.heads(self) -> List<Int> {
  var heads = @everyone().filter(person => person == 0 or @starts_page(person))
  if @habits.shuffle is some(seed) and (@has_numbers() or @habits.marks == :unmarked) {
    var rng = random.new(seed)
    rng.shuffle(edit heads)
  }

  heads
}

// The page that has a person's reports.
fn Typist.page_of_team(self, person: Int) -> Int {
  @heads().find(person).map(index => index + 1) else @page_of_team(@boss(person))
}

// Each patch has its page, and its place in the whole text. `dotted` has the ends of each line.
pub data Typed {
  text: Text = "",
  patches: List<(Int, Patch)> = [],
  dotted: List<(Patch, Patch)> = [],
}

pub fn Typist.chart(self) -> Typed {
  var typed = Typed {}
  for index, head in @heads() {
    typed.text.add(match @habits.page_break {
      :form_feed => "\u{c}"
      :header => "--- Page {index + 1} ---\n"
      :blank_lines => "\n\n"
    })

    var paper = @type_page(head)
    for wish in @wishes { @type_dotted(edit paper, wish, edit typed.dotted) }
    (down, page) =
      (typed.text.count("\n"), if @habits.page_break == :blank_lines { 1 } else { index + 1 })
    for patch in paper.patches { typed.patches.push((page, patch.moved(down, -paper.left))) }
    typed.text.add(paper.text())
  }

  typed
}

// Someone from another page is named again, to the right of everything else.
fn Typist.type_dotted(self, edit paper: Paper, wish: Wish, edit drawn: List<(Patch, Patch)>) {
  (one, other) = (Int(wish.one) % @size(), Int(wish.other) % @size())
  is_drawn = drawn.any(((from, to)) => [from.person, to.person].sorted() == [one, other].sorted())
  if one == other or is_drawn { return }
  from = paper.patches.first_where(patch => patch.person == one) else return
  var draft = copy paper, rng = random.new(wish.seed)
  if not paper.patches.any(patch => patch.person == other) {
    mention = @type_lines(other, @mention(other) else return, is_head: true)
    draft.paste(mention, from.top + 4 * rng.below(2), paper.right + 10 - mention.left)
  }

  to = draft.patches.first_where(patch => patch.person == other) else panic("it's on the page")
  if dotter.draw(edit draft, edit rng, from, to, wish.dots) {
    paper = draft
    drawn.push((from, to))
  }
}

// The words that name someone from another page, unless they could as well mean a lookalike.
fn Typist.mention(self, person: Int) -> List<Text>? {
  if person == 0 or not @has_numbers() {
    return if @has_lookalike(person) { none } else { @name(person) }
  }

  page = @page_of_team(@boss(person))
  on_page = @everyone().filter(
    other => @page_of_team(other) == page or (other > 0 and @page_of_team(@boss(other)) == page)
  )
  if on_page.count(other => @name(other) == @name(person)) > 1 { return none }
  @name(person) + ["(page {page})"]
}

fn Typist.type_page(self, head: Int) -> Paper {
  var team = @type_team(head, is_head: true)
  if not @repeats_manager(head) { return team }
  team.patches[0].is_head = false
  var paper = @type_lines(@boss(head), @name(@boss(head)), is_head: true)
  paper.put(paper.bottom + 1, 0, @habits.typeface.bar)
  @type_reports(edit paper, [team], paper.bottom + 1)
  paper
}

// A team, with its manager's name at row 0, and the stem below that in column 0.
fn Typist.type_team(self, person: Int, is_head: Bool) -> Paper {
  var paper = @type_name(person, is_head)
  if @starts_page(person) and not is_head { return paper }
  team = @team(person)
  reports = team.filter(other => not @is_assistant(other))
  var row = paper.bottom + 1, stem_end = paper.bottom
  stem_start = copy row
  for index, assistant in team.filter(other => @is_assistant(other)) {
    stem_end = @type_assistant(
      edit paper,
      assistant,
      row + 1,
      is_left: @habits.is_centered and index % 2 == 1,
    )
    row = paper.bottom + 1
  }

  if not reports.is_empty() {
    stem_end = row + @habits.spacing.stem - 1
    @type_reports(
      edit paper,
      reports.map(report => @type_team(report, is_head: false)),
      stem_end + 1,
    )
  }

  for each in stem_start..=stem_end { paper.put(each, 0, @habits.typeface.bar) }
  paper
}

// Returns the row of the line to the assistant.
fn Typist.type_assistant(self, edit paper: Paper, person: Int, top: Int, is_left: Bool) -> Int {
  name = @type_name(person, is_head: false)
  paper.paste(name, top, if is_left { -5 - name.right } else { 5 - name.left })
  spur = top + if @habits.is_boxed { 1 } else { 0 }
  for column in 1..4 {
    paper.put(spur, if is_left { -column } else { column }, @habits.typeface.dash)
  }

  spur
}

// Hangs some teams from a shared line in `row`.
fn Typist.type_reports(self, edit paper: Paper, teams: [Paper], row: Int) {
  (face, spacing) = (@habits.typeface, @habits.spacing)
  var drops: List<Int> = [0]
  for index in 1..teams.size {
    drops.push(drops[index - 1] + teams[index - 1].right + spacing.gap + 1 - teams[index].left)
  }

  span = drops[teams.size - 1]
  first = if @habits.is_centered { -span / 2 } else { 0 }
  for column in first..=first + span { paper.put(row, column, face.dash) }
  for index, team in teams {
    column = first + drops[index]
    paper.put(row, column, face.corner)
    for each in 1..=spacing.stem { paper.put(row + each, column, face.bar) }
    paper.paste(team, row + spacing.stem + 1, column)
  }

  is_on_drop = drops.has(-first)
  paper.put(row, 0, if is_on_drop { face.joint } else { face.tee })
  if @habits.is_centered and span > 0 {
    paper.put(row, first, face.left_end)
    paper.put(row, first + span, face.right_end)
  } else if @habits.is_centered {
    paper.put(row, 0, face.bar)
  }
}

// Whether "next page" would be untrue, where it has to tell someone from a lookalike.
fn Typist.would_mislead(self, person: Int) -> Bool {
  @habits.page_break != :blank_lines
    and @has_lookalike(person)
    and @page_of_team(person) != @page_of_team(@boss(person)) + 1
}

fn Typist.type_name(self, person: Int, is_head: Bool) -> Paper {
  var lines = @name(person)
  if @starts_page(person) and not @is_unmarked(person) {
    match @habits.marks {
      :worded if not is_head and @would_mislead(person) => lines.push("(continued)")
      :worded => lines.push(if is_head { "(cont.)" } else { "(see next page)" })
      _ if not is_head => lines.push("(see page {@page_of_team(person)})")
      else => lines.push(
        if person % 2 == 0 { "(cont.)" } else { "(from page {@page_of_team(@boss(person))})" }
      )
    }
  }

  @type_lines(person, lines, is_head)
}

fn Typist.type_lines(self, person: Int, take words: List<Text>, is_head: Bool) -> Paper {
  var lines = words
  widest = lines.map(line => line.size).max() else panic("a name has a line")
  lines = lines.map(
    line => line.pad_start(
      if @habits.is_centered { line.size + widest / 2 - line.size / 2 } else { 4 }
    )
  )
  var left = if @habits.is_centered { -(widest / 2) } else { -3 }
  if @habits.is_boxed {
    width = max(widest, 4)
    rule = "+{"-".repeat(width + 2)}+"
    lines = [rule] + lines.map(line => "| {line.pad_end(width)} |") + [rule]
    if @habits.is_centered { left -= 2 }
  }

  var paper = Paper {}
  for row, line in lines {
    for column, c in line.char_list() { paper.put(row, left + column, c) }
  }

  border = if @habits.is_boxed { 1 } else { 0 }
  paper.patches.push(Patch {
    person,
    is_head,
    top: 0,
    bottom: paper.bottom,
    left,
    right: paper.right,
    first_row: border,
    last_row: paper.bottom - border,
  })

  paper
}
