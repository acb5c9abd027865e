// The words that name a position, and how two spellings of them are compared.
import unicode

const part_ends = ascii_set(",()")

pub const spaced_dashes: List<Text> = [" - ", " – ", " — "]

// A label has a line for each row of the chart that it was stacked on. Its parts are what a repeat
// may give in its place, such as a name or a title: each line, and whatever is set off in one by
// commas, round brackets, spaced dashes or a page reference.
pub data Label {
  lines: List<Text>,
  parts_around_references: List<Text> = [],  // The lines no longer show where the references were.
}

pub fn Label.text(self) -> Text { @lines.join(" / ") }

// Labels with the same key name the same thing, however they're wrapped or capitalized.
pub fn Label.key(self) -> Text { key_of(@lines.join(" ")) }

// Keys are slow to work out, and most labels are typed the same each time.
pub fn Label.is_same_as(self, other: Label) -> Bool {
  @lines == other.lines or @key() == other.key()
}

// The keys of a label's parts, other than that of the whole label.
pub fn Label.part_keys(self) -> List<Text> {
  var parts = Set.of(
    @comma_parts() + @lines.flat_map(line => smallest_parts(line)) + @parts_around_references
  )

  // Keys are slow to work out, so the whole label's is only done once.
  _ = parts.swap_remove(@lines.join(" "))
  whole = @key()
  Set.of(parts.map(part => key_of(part))).keys().filter(key => key != whole and not key.is_empty())
}

// The parts that are a line, or are set off by commas alone.
fn Label.comma_parts(self) -> List<Text> {
  @lines.flat_map(line => [line] + line.split(',').map(part => "{part}"))
}

// The parts of a line, when it's cut at every comma, round bracket and spaced dash.
fn smallest_parts(take line: Text) -> List<Text> {
  var divided = line
  for dash in spaced_dashes { divided = divided.replace(dash, ",") }
  divided.split_in(part_ends).map(part => "{part}")
}

// Whether just one of two forms of a label is a vacancy, and only brackets or a dash set the other
// off in it, as with "Clerk (open)" and "Clerk". It takes a mark or a team to join those.
pub fn Label.differs_by_vacancy(self, other: Label) -> Bool {
  if @is_vacancy() == other.is_vacancy() { return false }
  (vacancy, filled) = if @is_vacancy() { (self, other) } else { (other, self) }
  not vacancy.comma_parts().any(part => key_of(part) == filled.key())
}

// Whether `shorter` can stand for this label with no mark or team, as "Cy" can for "Cy / CTO".
pub fn Label.is_shortened_to(self, shorter: Label) -> Bool {
  @key().starts_with("{shorter.key()} ") and not @differs_by_vacancy(shorter)
}

// Whether a line, or a part of one that commas or round brackets set off, says that nobody is here.
pub fn Label.is_vacancy(self) -> Bool {
  @lines.any(line => line.split_in(part_ends).any(part => means_nobody(key_of(part))))
}

pub fn means_nobody(key: Str) -> Bool { key is "vacant" | "open" | "tbd" }

// The words of `text` in lower case, without punctuation, and with one space between them.
pub fn key_of(text: Str) -> Text {
  var spaced = ""
  for c in unicode.name_key(text).chars {
    match c {
      '.' | '\'' | '’' => {}                  // "V.P." is "VP".
      '+' | '#' | '&' => spaced.push_char(c)  // "C++" isn't "C#".
      else => spaced.push_char(if unicode.is_punctuation_or_symbol(c) { ' ' } else { c })
    }
  }

  unicode.words(spaced).join(" ")
}

test "wrapping, case and punctuation don't change a key" {
  expect Label { lines: ["V.P.,", "Sales"] }.key() == Label { lines: ["vp - SALES"] }.key()
  expect key_of("Zoe\u{308}") == key_of("ZOË")
}

test "different words have different keys" {
  expect key_of("C++ Lead") != key_of("C# Lead")
  expect key_of("Ann Alee") != key_of("Anna Lee")
}
