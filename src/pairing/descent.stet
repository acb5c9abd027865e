// Pairs two charts from the top down: once two managers are paired, their reports are compared.
import ./pairing { Pairing }
import ./side { Sides }

pub type Descent {
  pub readonly sides: read Sides,
  pub readonly pairs: Pairing,
  unsettled: List<(Size, Size)> = [],  // Pairs whose reports haven't been compared yet.
}

// Begins with the labels that are in each chart just once.
pub fn Descent.new(sides: Sides) -> Descent {
  from sides

  (ones, others) = (sides.before.keys, sides.after.keys)
  var descent = Descent { sides, pairs: Pairing(ones.size, others.size) }
  for (one, other) in side.once_in_each(ones, others) { descent.pair(one, other) }
  descent
}

// Pairs two positions, unless either is paired already.
pub fn Descent.pair(edit self, one: Size, other: Size) {
  if @pairs.add(one, other) { @unsettled.push((one, other)) }
}

// Pairs everyone who can be taken to have kept their manager. `pair_reports` is given the reports
// of each pair, and chooses who is who among them.
pub fn Descent.settle(edit self, pair_reports: fn(edit Descent, [Size], [Size])) {
  sides = @sides
  while @unsettled.pop() is some((one, other)) {
    pair_reports(edit self, sides.before.reports[one], sides.after.reports[other])
  }
}
