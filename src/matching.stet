// Finds each position's counterpart in a proposed chart. Only positions with the same label are
// paired. Where several share a label, the pairing with the lowest `tally.Cost` that's found wins.
import ./guess
import ./org { Org }
import ./pairing { Pairing }
import ./side { Sides }
import ./tally { Tally }

pub fn pair_up(current: Org, proposed: Org) -> Pairing {
  sides = Sides(current, proposed)
  in_place = Tally(sides, guess.complete(sides, []))
  whole = Tally(sides, guess.complete(sides, sides.distinctive.map((one, other) => (one, other))))
  if whole.cost() < in_place.cost() { whole.pairs } else { in_place.pairs }
}
