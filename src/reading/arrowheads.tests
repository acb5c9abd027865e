// Types one label in many settings, with its line meeting each of its columns in turn. The last
// tests give whole charts to the real main.
import server/scenarios { CommandResult }
import ../helpers/command { changes_only, untangle }
import ../helpers/outline { reading }

// A box's top row, a row of its words and its bottom row, each as a left end, a filler and a right
// end. `tees` has what's typed where a line meets the top and the bottom.
table Border | top: Str | walls: Str | bottom: Str | tees: Str | margin: Int {
  plain      | "+-+"    | "| |"      | "+-+"       | "--"      | 1
  tight      | "+-+"    | "| |"      | "+-+"       | "--"      | 0
  jointed    | "+-+"    | "| |"      | "+-+"       | "++"      | 1
  dotted     | "+.+"    | "¦ ¦"      | "+.+"       | ".."      | 1
  drawn      | "┌─┐"    | "│ │"      | "└─┘"       | "┴┬"      | 1
}

fn width_of(lines: [Text]) -> Int {
  lines.map(line => line.char_count()).max() else panic("a label has a line")
}

fn overtyped(row: Str, column: Int, c: Char) -> Text {
  var chars = row.char_list()
  chars[column] = c
  chars.map(each => "{each}").join("")
}

// A label in a box, which lines meet in `column` from above and below.
fn boxed(lines: [Text], border: Border, column: Int) -> List<Text> {
  (width, tees) = (width_of(lines) + 2 * border.margin, border.tees.char_list())
  [overtyped(box_row(border.top, "", width), column, tees[0])]
    + lines.map(line => box_row(border.walls, " ".repeat(border.margin) + line, width))
    + [overtyped(box_row(border.bottom, "", width), column, tees[1])]
}

fn box_row(pattern: Str, words: Str, width: Int) -> Text {
  chars = pattern.char_list()
  "{chars[0]}{words}{"{chars[1]}".repeat(width - words.char_count())}{chars[2]}"
}

// A chart with `rows` between Ada and Ben. Each character of `drop` is a row of the line that comes
// down to them from a shared line. The columns count from the start of `rows`.
fn hung(rows: [Text], drop: Str, column: Int, stem_column: Int) -> Text {
  (
    ["Ada", "|", "-".repeat(width_of(rows) + 4)]
      + drop.char_list().map(c => "{c}".pad_start(column + 3))
      + rows.map(row => "  {row}")
      + ["|".pad_start(stem_column + 3), "Ben".pad_start(stem_column + 4)]
  ).join("\n")
}

fn check(page: Str, lines: [Text]) {
  expect (page, reading(page)) == (page, "Ada({lines.join(" / ")}(Ben))")
}

fn check_bare(lines: [Text], drop: Str) {
  for column in -1..=lines[0].char_count() { check(hung(lines, drop, column, 0), lines) }
}

fn check_boxed(lines: [Text], drop: Str, border: Border) {
  for column in 1..=width_of(lines) + 2 * border.margin {
    check(hung(boxed(lines, border, column), drop, column, column), lines)
  }
}

// A # stands for the letter that's being tried.
table Word | text: Str {
  initial  | "#"
  other    | "P"
  begun    | "#ice"
  whole    | "Sales"
}

table Joiner    | text: Str {
  nothing       | ""
  space         | " "
  dot           | "."
  spaced_dot    | ". "
  hyphen        | "-"
  dotted_hyphen | ".-"
  dash          | " - "
  underscore    | "_"
  plus          | "+"
  spaced_plus   | " + "
  colon         | ": "
  bullet        | " · "
  slash         | "/"
  comma         | ", "
}

type Tail = List<(Joiner, Word)> where it.size <= 3
data Line { first: Word, tail: Tail, has_stop: Bool }
type Lines = List<Line> where 1 <= it.size <= 3

// An initial that has a line to itself gets a dot, since a bare V there may be an arrowhead.
fn Line.text(self, letter: Char) -> Text {
  text = @first.text + @tail.map(((joiner, word)) => joiner.text + word.text).join("")
  (if @has_stop or text == "#" { "{text}." } else { text }).replace("#", "{letter}")
}

test "a label keeps its letters, however it's punctuated and wherever the line meets it" (
  label: Lines,
  border: Border,
) {
  for letter in "Vv".chars {
    lines = label.map(line => line.text(letter))
    for drop in ["", "|"] { check_bare(lines, drop) }
    check_boxed(lines, "|", border)
  }
}

test "no letter of the alphabet is taken for part of a line" {
  pattern = each("#.P.", "S.#.P.", "Sr. #. P.", "#-P", "#.#. Rao", "# # Rao", "Eng. #", "#.", "#+")
  for letter in "ABCDEFGHIJKLMNOPQRSTUVWXYZabcdefghijklmnopqrstuvwxyz".chars {
    lines: List<Text> = [pattern.replace("#", "{letter}"), "Ivo Singh"]
    check_bare(lines, "|")
    check_boxed(lines[..1], "|", :drawn)
  }
}

test "in a box, even a V that stands alone is a letter" {
  (letter, border) = (each("V", "v"), each(Border.all))
  check_boxed([letter], "|", border)
  check_boxed(["Engineer", letter], "|", border)
  check(hung(boxed(["Clerk  {letter}"], border, 1), "|", 1, 1), ["Clerk {letter}"])
  check(hung(boxed([letter, "Patel"], border, 4), "|", 4, 4), [letter, "Patel"])
  check(hung(boxed(["Clerk", "---", letter], border, 1), "|", 1, 1), ["Clerk", letter])
}

test "an arrowhead may be set in a box's lid, or just inside if its line comes through" {
  top = each("+--#--+", "+--#+", "+--+--+\n|  #  |").replace("#", each("V", "v"))
  box = boxed(["Eve".pad_end(top.lines()[0].size - 2)], :tight, 3)
  check(hung(top.lines().map(row => "{row}") + box[1..], "|", 3, 3), ["Eve"])
}

test "a dotted line that runs down beside an arrowhead isn't its punctuation" {
  arrow = each('V', 'v')
  expect reading("Adaline\n |:\n {arrow}:\nBenedict") == "Adaline(Benedict) Benedict>Adaline"
}

test "a grade may stand below any part of its title" {
  title = each("C++ Eng.", "Sr.-Level", "Eng.: R+D")
  for column in 0..title.size {
    check(hung([title, "V".pad_start(column + 1), "Ramaswamy"], "|", 0, 0), [
      title,
      "V",
      "Ramaswamy",
    ])
  }
}

test "an arrowhead is no part of a label, whichever part of it or its box the arrow points at" (
  label: Lines,
  border: Border,
) {
  lines = label.map(line => line.text('V'))
  for arrow in "Vv▼↓".chars {
    for drop in ["{arrow}", "|{arrow}"] { check_bare(lines, drop) }
    check_boxed(lines, "|{arrow}", border)
  }
}

test "an arrow may meet a box at a corner, or miss it by a column, as a plain line may" {
  (arrow, border) = (each('|', 'V', 'v', '▼', '↓'), each(Border.all))
  rows = boxed(["Eve"], border, 2)
  for column in -1..=width_of(rows) { check(hung(rows, "|{arrow}", column, 2), ["Eve"]) }
}

test "an arrowhead may be set anywhere in a lid" {
  (arrow, border) = (each('V', 'v', '▼', '↓'), each(Border.all))
  lines: List<Text> = ["V.P. Sales"]
  for column in 1..=width_of(lines) + 2 * border.margin {
    var rows = boxed(lines, border, column)
    rows[0] = overtyped(rows[0], column, arrow)
    check(hung(rows, "|", column, column), lines)
  }
}

test "an arrow may point past a short name, or through a gap in it, at a longer title" {
  arrow = each('|', 'V', 'v', '▼', '↓')
  (name, title) = (each("Al", "      Al", "            Al", "Ann     Lee"), "Chief of Staff")
  for column in -1..=title.size {
    check(hung([name, title], "|{arrow}", column, 0), [name.words().list().join(" "), title])
  }
}

test "a solid and a dotted arrow may point at one name, side by side" {
  (arrow, gap) = (each('V', 'v', '▼', '↓', '^', '▲', '↑'), each("", " ", "  "))
  (shafts, heads) = (" |{gap}:", " {arrow}{gap}{arrow}")
  arrows = if arrow is '^' | '▲' | '↑' { "{heads}\n{shafts}" } else { "{shafts}\n{heads}" }
  expect reading("Adaline\n{arrows}\nBenedict") == "Adaline(Benedict) Benedict>Adaline"
}

test "a dotted line may cross an arrow at its head" {
  across = each(".....#.....", " . . # . . ", ". . .#. . .", "- - -#- - -", "┄┄┄┄┄#┄┄┄┄┄")
    .replace("#", each("|", "V", "v", "▼", "↓"))
  expect reading(
    "        Ada\n         |\n+--------+--------+\n|        |        |\nBen {across}  Cy\n        Di"
  ) == "Ada(Ben Di Cy) Ben~Cy"
}

test "a V is a name if the words near it have a line of their own, or are a row away" {
  expect reading("U\n+---+\nV   |\n Walter") == "U(V Walter)"
  expect reading("U\n+-----+\nV     |\n      Al\nController") == "U(V Al / Controller)"
  expect reading("U\n|\nV\nV\n^\n|\nW") == "U(V(W))"
  expect reading("U\n|\nV\n\nV\n|\nW") == "U(V(W))"
}

test "a grade under a shared line may be two spaces from its title" {
  name = each("Ann Lee Smith", "Ann Leeson")
  check(hung(["Clerk  V", name], "", 0, 0), ["Clerk V", name])
}

test "an arrow may point through a gap in a dashed lid" {
  check(hung(["+ - - - +", ":  Eve  :", "+ - - - +"], each("||", "|V", "|v"), 3, 3), ["Eve"])
}

test "a V is an arrowhead at any dash, joint or corner of a shared line" {
  line = each(
    "+---+---+",
    "+-+-+-+-+",
    "|---|---|",
    "┌───┴───┐",
    "├───┼───┤",
    "╔═══╦═══╗",
    ".---+---.",
    "____|____",
  )
  (drops, has_assistant) = (each("|   |   |\n", ""), each(false, true))

  // A dot is a corner only above a bar.
  if line.has('.') and drops.is_empty() { return }
  for column in 0..line.char_count() {
    indent = " ".repeat(column)
    page = "{indent}Ada\n{indent}|\n{indent}V\n{line}{if has_assistant { "-- Sam" } else { "" }}\n"
      + "{drops}Al  Bo  Cy"
    expect (page, reading(page))
      == (page, "Ada({if has_assistant { "*Sam " } else { "" }}Al Bo Cy)")
  }
}

test "a shared line below a V may have any shape" {
  below = each(
    "+--+\nW  X",
    "└──┐\nW  X",
    "'--.\nW  |\n   X",
    "+----\nW   X",
    "+---- Sam\nW  |\n   X",
    "|__\n|  |\nW  X",
  )
  expect reading("U\n|\nV\n{below}").replace("*Sam ", "") == "U(W X)"
}

test "a dotted line may cross the shared line beside a V" {
  expect reading("Ada\n|:\nV:\n+:---+\n|:   |\nBen  Cy") == "Ada(Ben Cy) Ben>Ada"
}

test "a V is still a name above a plain drop, or above an assistant's line" {
  expect reading("U\n|\nV\n{each("|", "+")}\nW") == "U(V(W))"
  expect reading("U\n|\nV\n{each("+-- Sam", "├──Sam", "|--   Sam")}\n|\nW") == "U(V(*Sam W))"
  expect reading("U\n|\nV\n+---- Sam\n|  Secretary\nW") == "U(V(*Sam / Secretary W))"
  expect reading("U\n|\nV   +-----+\n+{each("---", "-- ")}| Sam |\n|   +-----+\nW")
    == "U(V(*Sam W))"
  expect reading("U\n|\nV\n|.... W\nW") == reading("U\n|\nQ\n|.... W\nW").replace("Q", "V")
}

fn check_list(page: Str, list: Str) {
  expect untangle("chart.txt", [("chart.txt", "{page}\n")]) == CommandResult { stdout: list }
}

test "a boxed V.P. keeps its place between its manager and its report" with scenarios {
  page = """
    President
     |
    +------------+
    | V.P. Sales |
    +------------+
     |
    Clerk
    """
  list = """
    3 positions, 2 with reports, 0 assistants, management depth 2

    Position      Role     Depth  Direct  Team  Page  Reports to
    President     manager      0       1     2  1     -
      V.P. Sales  manager      1       1     1  1     President
        Clerk     staff        2       0     0  1     V.P. Sales

    """
  check_list(page, list)
}

test "boxed V.P.s hang from a shared line" with scenarios {
  page = """
                 +------------+
                 | President  |
                 | Ada Okafor |
                 +------------+
                       |
            +----------+----------+
            |                     |
    +---------------+     +---------------+
    | V.P. Sales    |     | S.V.P. Plants |
    | Ivo Singh     |     | Ben Ruiz      |
    +---------------+     +---------------+
    """
  list = """
    3 positions, 1 with reports, 0 assistants, management depth 1

    Position                    Role     Depth  Direct  Team  Page  Reports to
    President / Ada Okafor      manager      0       2     2  1     -
      V.P. Sales / Ivo Singh    staff        1       0     0  1     President / Ada Okafor
      S.V.P. Plants / Ben Ruiz  staff        1       0     0  1     President / Ada Okafor

    """
  check_list(page, list)
}

test "a label keeps its V where the line meets it" with scenarios {
  page = """
    President
    |
    +-------------+-------------+
    |             |             |
    V.P. Sales    V. Patel      V-P Plant
    Ivo Singh     Controller    Bo Ruiz
    """
  list = """
    4 positions, 1 with reports, 0 assistants, management depth 1

    Position                  Role     Depth  Direct  Team  Page  Reports to
    President                 manager      0       3     3  1     -
      V.P. Sales / Ivo Singh  staff        1       0     0  1     President
      V. Patel / Controller   staff        1       0     0  1     President
      V-P Plant / Bo Ruiz     staff        1       0     0  1     President

    """
  check_list(page, list)
}

test "a V.P. is the same position wherever the line meets it" with scenarios {
  current = "President\n    |\nV.P. Sales\nIvo Singh\n    |\n  Clerk\n"
  proposed = "President\n|\nV.P. Sales\nIvo Singh\n|\nClerk\n"
  expect changes_only(current, proposed) == CommandResult { stdout: "No changes.\n" }
}

test "a V.P. under an arrowhead continues on another page" with scenarios {
  page = """
    Page 1
    ┌────────────────┐
    │   President    │
    └───────┬────────┘
            │
            V
    ┌────────────────┐
    │ Sr. V.P. Sales │
    │  (see page 2)  │
    └────────────────┘

    Page 2
           Sr. V.P. Sales
            (continued)
                 |
      -----------------------
      v.p. east     V. P. West
      Hana Berg     Kai Moss
    """
  list = """
    4 positions, 2 with reports, 0 assistants, management depth 2

    Position                   Role     Depth  Direct  Team  Page  Reports to
    President                  manager      0       1     3  1     -
      Sr. V.P. Sales           manager      1       2     2  1     President
        v.p. east / Hana Berg  staff        2       0     0  2     Sr. V.P. Sales
        V. P. West / Kai Moss  staff        2       0     0  2     Sr. V.P. Sales

    """
  check_list(page, list)
}

test "a V.P.'s box may stand right on another" with scenarios {
  page = """
    ┌────────────┐
    │ President  │
    └─────┬──────┘
    ┌─────┴──────┐
    │ V.P. Sales │
    └─────┬──────┘
    ┌─────┴──────┐
    │   Clerk    │
    └────────────┘
    """
  list = """
    3 positions, 2 with reports, 0 assistants, management depth 2

    Position      Role     Depth  Direct  Team  Page  Reports to
    President     manager      0       1     2  1     -
      V.P. Sales  manager      1       1     1  1     President
        Clerk     staff        2       0     0  1     V.P. Sales

    """
  check_list(page, list)
}

test "a V below a title, or after one, is a grade" with scenarios {
  page = """
    President
        |
        v
    Engineer
        V
        |
     Clerk V
    """
  list = """
    3 positions, 2 with reports, 0 assistants, management depth 2

    Position        Role     Depth  Direct  Team  Page  Reports to
    President       manager      0       1     2  1     -
      Engineer / V  manager      1       1     1  1     President
        Clerk V     staff        2       0     0  1     Engineer / V

    """
  check_list(page, list)
}

test "a V over a space or a dot in a name is an arrowhead" with scenarios {
  page = """
            President
                |
         +------+------+
         |             |
         V             V
      Ann Lee      Asst. Mgr.
       Buyer
    """
  list = """
    3 positions, 1 with reports, 0 assistants, management depth 1

    Position           Role     Depth  Direct  Team  Page  Reports to
    President          manager      0       2     2  1     -
      Ann Lee / Buyer  staff        1       0     0  1     President
      Asst. Mgr.       staff        1       0     0  1     President

    """
  check_list(page, list)
}

test "a V over a shared line's joint is an arrowhead" with scenarios {
  page = """
            Ada
            CEO
             |
             V
        +----+----+
        |         |
       Ben        Cy
    """
  list = """
    3 positions, 1 with reports, 0 assistants, management depth 1

    Position   Role     Depth  Direct  Team  Page  Reports to
    Ada / CEO  manager      0       2     2  1     -
      Ben      staff        1       0     0  1     Ada / CEO
      Cy       staff        1       0     0  1     Ada / CEO

    """
  check_list(page, list)
}
