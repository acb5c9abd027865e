// Reads the file that --same names, whose lines are "OLD => NEW", "OLD =>" or "=> NEW".
import unicode
import ./label
import ./naming { Naming, Field }
import ./org { Org }
import ./pairing/known { Known }
import ./remark

pub data Refusal { line_number: Int, message: Text }

pub fn read(text: Str, current: Org, proposed: Org, naming: Naming?) -> Known {
  (before, after) = (Directory(current, "current", naming), Directory(proposed, "proposed", naming))
  var given = Known()
  for index, line in text.trim_prefix("\u{feff}").lines() {
    line_number = index + 1
    sides = line.split_text("=>").list().map(side => "{unicode.trim(side)}")
    if sides == [""] { continue }
    if sides.size != 2 or sides == ["", ""] {
      fail Refusal { line_number, message: `expected "OLD => NEW", "OLD =>" or "=> NEW"` }
    }

    one = before.find(sides[0], given.forward, line_number)
    other = after.find(sides[1], given.backward, line_number)
    given.add(one, other)
  }

  given
}

// One chart's positions, by the words that a line may use for them.
data Directory {
  org: read Org,
  title: Text,
  by_label: Map<Text, List<Size>>,
  by_field: Map<Text, List<Size>>,
}

fn Directory.new(whole: Org, title: Str, naming: Naming?) -> Directory {
  from whole

  var by_label = Map<Text, List<Size>>(), by_field = Map<Text, List<Size>>()
  for id, position in whole.positions {
    by_label.get_or_insert(position.label.key(), []).push(id)
    for key in Set.of(Field.all.filter_map(field => naming?.key(position.label, field))) {
      by_field.get_or_insert(key, []).push(id)
    }
  }

  Directory { org: whole, title, by_label, by_field }
}

// The one position that a side of a line fits, or none if that side is blank.
fn Directory.find(self, side: Str, taken: Map<Size, Size?>, line_number: Int) -> Size? {
  if side.is_empty() { return none }
  key = label.key_of(side)
  ids = @by_label.get(key) else @by_field.get(key) else []
  problem = match ids {
    [] => "fits no position in the {@title} chart"
    [id] if not taken.has(id) => return id
    [_] => "is a position in the {@title} chart that an earlier line gives"
    [one, other, ..] =>
      "fits {ids.size} positions in the {@title} chart, as at {@place(one)} and {@place(other)}"
  }

  fail Refusal { line_number, message: "\"{side}\" {problem}" }
}

fn Directory.place(self, id: Size) -> Text { remark.place(@org.positions[id].spot) }
