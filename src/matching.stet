// Finds each position's counterpart in a proposed chart: first those that the user gives, and then
// those with the same label. Where several share a label, the pairing with the lowest `tally.Cost`
// that's found wins. README.md has the rules, under "When labels repeat".
import ./blend
import ./guess
import ./known { Known }
import ./org { Org }
import ./pairing { Pairing }
import ./review
import ./side { Feature, Sides }
import ./single_move
import ./tally { Tally }

pub fn pair_up(current: Org, proposed: Org, given: Known = Known()) -> Pairing {
  require given.is_within(current, proposed)
  claim result.forward.size == current.size() and result.backward.size == proposed.size()

  // What's given is obeyed.
  claim every one, counterpart in given.forward { result.forward[one] == counterpart }
  claim every other, counterpart in given.backward { result.backward[other] == counterpart }

  // No other position is taken for one with another label.
  claim every one, was in current.positions {
    if result.forward[one] is some(other) {
      given.forward.get(one) == some(some(other))
        or was.label.key() == proposed.positions[other].label.key()
    }
  }

  // A label is never left unpaired in both charts, unless that's given.
  claim every one, was in current.positions {
    every other, now in proposed.positions {
      if result.forward[one] is none and result.backward[other] is none {
        given.forward.has(one) or given.backward.has(other) or was.label.key() != now.label.key()
      }
    }
  }

  sides = Sides(current, proposed, given)
  prove every one, counterpart in given.forward {
    if counterpart is some(other) { sides.before.keys[one] == sides.after.keys[other] }
  }

  pairing.by_keys(sides.before.keys, sides.after.keys, best_found(sides))
}

// The search goes by hashes and stops when its steps run out, so nothing is proved of its answer.
fn best_found(sides: Sides) -> Pairing {
  // One guess trusts where people sit, and the other starts from the distinctive teams.
  in_place = Tally(sides, guess.complete(sides, []))
  var best =
    Tally(sides, guess.complete(sides, sides.distinctive.map((one, other) => (one, other))))
  ways = [Feature.bearing, :look, :shape].flat_map(feature => single_move.find(sides, feature))
  for given in Set.of(ways) {
    rival = Tally(sides, guess.complete(sides, given))
    if rival.cost() < best.cost() { best = rival }
  }

  // The distinctive teams are given their best chance before anything may break them up.
  if best.cost().is_complex {
    review.improve(edit best, keeps_teams: true)
    blend.improve(edit best, in_place.pairs)
    review.improve(edit best, keeps_teams: false)
  }

  if best.cost() < in_place.cost() { best.pairs } else { in_place.pairs }
}
