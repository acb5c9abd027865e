// Takes remarks such as "(see page 2)" and "continued" out of a label.
import ../label
import ./pages

const max_range = 1000  // Of a longer range of pages, only the two ends are kept.

// Says that a position is drawn somewhere else too. These are just its words, and any of them may
// come together, as in "(from page 1) (see next page)".
pub data Reference {
  numbers: List<Int>,
  says_from: Bool,      // As "(from page 1)" does, whether that page is earlier or later.
  says_next: Bool,      // "Next page" or "overleaf".
  says_previous: Bool,  // "Previous page" or "from overleaf".
}

// All that several references say, as one.
pub fn combined(references: [Reference]) -> Reference? {
  if references.is_empty() { return none }
  Reference {
    numbers: references.flat_map(each => each.numbers),
    says_from: references.any(each => each.says_from),
    says_next: references.any(each => each.says_next),
    says_previous: references.any(each => each.says_previous),
  }
}

// The lines that name the position, and the reference that was among them.
pub fn separate(lines: [Text]) -> (List<Text>, Reference?) {
  var kept = List<Text>(), found = List<Reference>(), next = 0
  while next < lines.size {
    // A reference may be wrapped onto a second line, unless that opens its own parentheses.
    may_wrap = lines.get(next + 1) is some(below) and not below.has('(') and not below.has('[')
    wrapped = if may_wrap { cut("{lines[next]} {lines[next + 1]}", lines[next].size) } else { none }
    at_end = wrapped else cut(lines[next], lines[next].size)
    (parts, inner) = split_at_inner(at_end?.0 else lines[next])
    var name = copy parts[0]
    for part in parts[1..] { name = rejoined(name, part) }
    if not name.is_empty() { kept.push(name) }
    found.append(inner)
    if at_end is some((_, reference)) { found.push(reference) }
    next += if wrapped is none { 1 } else { 2 }
  }

  (kept, combined(found))
}

// Splits off a reference that begins in the first `size` bytes, and runs to the end.
fn cut(text: Str, size: Size) -> (Text, Reference)? {
  head = text[..size]
  for start in [
    some(0),
    head.find_last('('),
    head.find_last('['),
    head.find_last(','),
    head.find_last('-'),
    if size < text.size { last_dash(text, size) } else { none },
  ] {
    at = start else continue
    reference = parse(text[at..]) else continue
    var name = text[..at]
    for dash in label.spaced_dashes { name = name.trim_suffix(dash) }
    return (name.trim(), reference)
  }

  none
}

// Where the last spaced dash begins, in the first `size` bytes.
fn last_dash(text: Str, size: Size) -> Int? {
  dividers(text).last_where(at => at < size and starts_with_dash(text[at..]))
}

fn starts_with_dash(text: Str) -> Bool { label.spaced_dashes.any(dash => text.starts_with(dash)) }

// Where each comma, bracket and spaced dash begins, and then the end of the line.
fn dividers(line: Str) -> List<Int> {
  var found = List<Int>()
  for at, c in line.bytes {
    if c is ',' | '(' | ')' | '[' | ']' or (c == ' ' and starts_with_dash(line[at..])) {
      found.push(at)
    }
  }

  found + [line.size]
}

// Splits a line at the references that are in brackets or follow a spaced dash.
fn split_at_inner(line: Str) -> (List<Text>, List<Reference>) {
  stops = dividers(line)
  var parts = List<Text>(), found = List<Reference>(), done = 0
  for index, start in stops {
    if start < done { continue }
    (end, reference) = reference_at(line, start, stops[index + 1..]) else continue
    parts.push(line[done..start])
    found.push(reference)
    done = end
  }

  parts.push(line[done..])
  (parts, found)
}

// The words on either side of a reference in mid-line, which still divides them.
pub fn parts_around(line: Str) -> List<Text> {
  parts = split_at_inner(line).0.filter(part => not part.is_blank())
  if parts.size > 1 { parts } else { [] }
}

// The reference that begins at the divider `start`, and where it ends. `stops` are the later
// dividers, which it may run past, as in "pages 2, 3".
fn reference_at(line: Str, start: Int, stops: [Int]) -> (Int, Reference)? {
  if line.get(start) is some('(' | '[') {
    last = try stops.first_where(at => line.get(at) is some('(' | ')' | '[' | ']'))
    if line[last] is '(' | '[' { return none }
    return (last + 1, try parse(line[start..=last]))
  }

  if not starts_with_dash(line[start..]) { return none }
  var longest: (Int, Reference)? = none
  for end in stops {
    longest = (end, parse(line[start..end]) else break)
    if line.get(end) is not some(',' | ' ') { break }
  }

  longest
}

// Closes the gap that a reference leaves, with no divider to spare.
fn rejoined(before: Str, after: Str) -> Text {
  left = before.trim()
  var right = after.trim()
  if is_divider(right.chars.first()) and (left.is_empty() or is_divider(left.char_list().last())) {
    _ = right.next_char()
  }

  gap = if right.get(0) is some(',' | ')' | ']') { "" } else { " " }
  "{left}{gap}{right.trim()}".trim()
}

fn is_divider(c: Char?) -> Bool { c is some(',' | '-' | '–' | '—') }

fn parse(text: Str) -> Reference? {
  var numbers = List<Int>(), has_page = false, is_continued = false, says_from = false
  words = words_of(text)
  for index, word in words {
    match word {
      "continued" | "continues" | "contd" | "overleaf" => is_continued = true
      // Without parentheses, "Cont." may be the Controller.
      "cont" => is_continued = text.has('(') or text.has('[')
      "p" if words.get(index + 1) == "to" => return none  // "P-4" is a pay grade.
      "page" | "pages" | "pg" | "p" | "pp" => has_page = true
      "next" | "previous" => is_continued = is_continued or text.lower_ascii().contains("page")
      "from" => says_from = true
      "see" | "on" | "to" | "and" => {}
      else => {
        if not has_page { return none }
        number = try pages.parse_number(word)
        if words[index - 1] == "to"
            and numbers.last() is some(first)
            and number - first <= max_range {
          for between in first + 1..number { numbers.push(between) }
        }

        numbers.push(number)
      }
    }
  }

  // "From overleaf" is on the back of the leaf, and means the page before.
  says_next = (has_page and words.has("next"))
    or (words.find_last_where(word => word == "overleaf") is some(at)
      and words.get(at - 1) != "from")
  says_previous = (has_page and words.has("previous")) or words.join(" ").contains("from overleaf")
  if is_continued or not numbers.is_empty() {
    Reference { numbers, says_from, says_next, says_previous }
  } else {
    none
  }
}

// A dash is read as "to", as in "pages 2-4".
fn words_of(text: Str) -> List<Text> {
  spelled = text.replace(".", " ").replace("-", " to ").replace("–", " to ")
  label.key_of(spelled).words().map(word => "{word}")
}
