// Finds each position's counterpart in a proposed chart. Only positions with the same label are
// paired. Where several share a label, the pairing with the lowest `tally.Cost` that's found wins.
// README.md has the rules, under "When labels repeat".
import ./blend
import ./guess
import ./org { Org }
import ./pairing { Pairing }
import ./review
import ./side { Sides }
import ./single_move
import ./tally { Tally }

pub fn pair_up(current: Org, proposed: Org) -> Pairing {
  sides = Sides(current, proposed)

  // One guess trusts where people sit, and the other starts from the distinctive teams.
  in_place = Tally(sides, guess.complete(sides, []))
  var best =
    Tally(sides, guess.complete(sides, sides.distinctive.map((one, other) => (one, other))))
  for given in Set.of(single_move.find(sides, :look) + single_move.find(sides, :shape)) {
    rival = Tally(sides, guess.complete(sides, given))
    if rival.cost() < best.cost() { best = rival }
  }

  // The distinctive teams are given their best chance before anything may break them up.
  if best.cost().is_complex {
    review.improve(edit best, keeps_teams: true)
    blend.improve(edit best, in_place.pairs)
    review.improve(edit best, keeps_teams: false)
  }

  if best.cost() < in_place.cost() { best.pairs } else { in_place.pairs }
}
