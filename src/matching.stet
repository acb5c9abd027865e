// Finds each position's counterpart in a proposed chart. Only positions with the same label are
// paired. Where several share a label, the pairing with the lowest `tally.Cost` that's found wins.
import ./guess
import ./org { Org }
import ./pairing { Pairing }
import ./review
import ./side { Sides }
import ./single_move
import ./tally { Tally }

pub fn pair_up(current: Org, proposed: Org) -> Pairing {
  sides = Sides(current, proposed)
  var best = Tally(sides, guess.complete(sides, []))
  single_moves = Set.of(single_move.find(sides, :look) + single_move.find(sides, :shape)).keys()
  for given in [sides.distinctive.map((one, other) => (one, other))] + single_moves {
    rival = Tally(sides, guess.complete(sides, given))
    if rival.cost() < best.cost() { best = rival }
  }

  if best.cost().is_complex { review.improve(edit best) }
  best.pairs
}
