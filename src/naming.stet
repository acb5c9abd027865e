// Divides a label into a person's name and a title, as --names says.
import ./label { Label }

// Where the name is in each label.
pub type Naming = first | last

// Positions are paired by these in this order.
pub type Field = title | name

// The key of one field of a label. It's none if that field can match nothing.
pub fn Naming.key(self, whole: Label, field: Field) -> Text? {
  (name, title) = try @divide(whole)
  key = label.key_of(match field {
    :title => title
    :name => name
  })

  is_nobody = field == :name and label.means_nobody(key)
  if key.is_empty() or is_nobody { none } else { key }
}

pub fn Naming.shares(self, one: Label, other: Label, field: Field) -> Bool {
  @key(one, field) is some(key) and @key(other, field) == key
}

pub fn Naming.shares_title_or_name(self, one: Label, other: Label) -> Bool {
  @shares(one, other, :title) or @shares(one, other, :name)
}

// A label's name and title, as they're typed.
fn Naming.divide(self, whole: Label) -> (Text, Text)? {
  var parts = copy whole.lines
  if whole.lines is [line] { parts = line.split(',').map(part => "{part}") }
  if parts.size < 2 { return none }
  name = parts.remove(match self {
    :first => 0
    :last => parts.size - 1
  })

  (name, parts.join(" "))
}
