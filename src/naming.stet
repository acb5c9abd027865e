// Divides a label into a person's name and a title, as --names says.
import ./label { Label }

// Where the name is in each label.
pub type Naming = first | last

// Positions are paired by their parts in this order.
pub type Part = title | name

// The key of one part of a label. It's none if that part can match nothing.
pub fn Naming.key(self, whole: Label, part: Part) -> Text? {
  (name, title) = try @divide(whole)
  key = label.key_of(match part {
    :title => title
    :name => name
  })

  is_nobody = part == :name and label.means_nobody(key)
  if key.is_empty() or is_nobody { none } else { key }
}

pub fn Naming.shares(self, one: Label, other: Label, part: Part) -> Bool {
  @key(one, part) is some(key) and @key(other, part) == key
}

pub fn Naming.shares_a_part(self, one: Label, other: Label) -> Bool {
  @shares(one, other, :title) or @shares(one, other, :name)
}

// A label's name and title, as they're typed.
fn Naming.divide(self, whole: Label) -> (Text, Text)? {
  var pieces = copy whole.lines
  if whole.lines is [line] { pieces = line.split(',').map(piece => "{piece}") }
  if pieces.size < 2 { return none }
  name = pieces.remove(match self {
    :first => 0
    :last => pieces.size - 1
  })

  (name, pieces.join(" "))
}
