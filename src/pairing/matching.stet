// Finds each position's counterpart in a proposed chart: those that the user gives, then those with
// the same label, and with --names those that share a title or a name. Where several share a label,
// the pairing with the lowest `tally.Cost` that's found wins. README.md has the rules, under "When
// labels repeat" and "When a label changes".
//
// `pair_up` is the way into this folder. These are what it works with:
//   known          The pairs that are settled beforehand, as by --same.
//   pairing        The answer, in which nobody has two counterparts.
//   side           Numbers for each position's label and team, which mean the same in both charts.
//   fingerprints   Hashes that tell apart the lookalikes that have dotted lines.
//   tally          What a pairing costs, kept up to date as its pairs change.
//
// `best_found` pairs the equal labels. It tries these in order, and keeps the cheapest answer:
//   guess          Completes a few pairs to a whole pairing, by a quick `descent` of both charts.
//   single_move    Finds the pairs to guess from, if one move explains everything.
//   area_search    Picks small areas around the moves, and has `search` try every way to pair each.
//   blend          Takes the better parts of another guess. Then the areas are searched again.
//
// With --names, `with_new_labels` then pairs the labels that differ:
//   seats          Pairs by a shared title or name, once the equal labels are paired.
//   lineup         Pairs lookalikes again, by a `descent` that takes the seats into account.
//
// Nothing is proved of those two searches. The claims below hold because their answer then goes
// through `pairing.by_keys` and `with_guesses`.
import ../naming { Naming }
import ../org { Org }
import ./area_search
import ./blend
import ./guess
import ./known { Known }
import ./lineup
import ./pairing { Pairing }
import ./seats { Clues }
import ./side { Feature, Sides }
import ./single_move
import ./tally { Tally }

pub fn pair_up(
  current: Org,
  proposed: Org,
  given: Known = Known(),
  naming: Naming? = none,
) -> Pairing {
  require given.is_within(current, proposed)
  claim result.forward.size == current.size() and result.backward.size == proposed.size()

  // What's given is obeyed.
  claim every one, counterpart in given.forward { result.forward[one] == counterpart }
  claim every other, counterpart in given.backward { result.backward[other] == counterpart }

  // No other position is taken for one with another label, unless they share a title or a name.
  claim every one, was in current.positions {
    if result.forward[one] is some(other) {
      now = proposed.positions[other]
      given.forward.get(one) == some(some(other))
        or was.label.key() == now.label.key()
        or (naming is some(scheme)
          and (scheme.shares(was.label, now.label, :title)
            or scheme.shares(was.label, now.label, :name)))
    }
  }

  // A label is never left unpaired in both charts, unless that's given.
  claim every one, was in current.positions {
    every other, now in proposed.positions {
      if result.forward[one] is none and result.backward[other] is none {
        given.forward.has(one) or given.backward.has(other) or was.label.key() != now.label.key()
      }
    }
  }

  // Every guess starts from the two tops, and --filled-only leaves a chart of vacancies with none.
  if current.size() == 0 or proposed.size() == 0 { return Pairing(current.size(), proposed.size()) }

  sides = Sides(current, proposed, given)
  prove every one, counterpart in given.forward {
    if counterpart is some(other) { sides.before.keys[one] == sides.after.keys[other] }
  }

  var found = best_found(sides)
  if naming is some(scheme) {
    found = with_new_labels(sides, given, Clues(current, proposed, given, scheme), found)
  }

  equal = pairing.by_keys(sides.before.keys, sides.after.keys, found)
  with_guesses(current, proposed, given, naming else return equal, equal, found)
}

// Each round searches the whole of both charts, and one is nearly always enough.
const max_rounds = 3

// Adds the pairs whose labels differ. Each is one position for the rules on labels that repeat, so
// the lookalikes are then paired again, and that in turn may change who shares a seat.
fn with_new_labels(sides: Sides, given: Known, clues: Clues, take equal: Pairing) -> Pairing {
  (before, after) = (sides.before, sides.after)
  if not before.keys.any(key => sides.is_in_doubt(key)) { return seats.follow(sides, clues, equal) }

  var pairs = lineup.best(sides, clues, equal)
  for _ in 0..max_rounds {
    var settled = copy given
    for one, counterpart in pairs.forward {
      if counterpart is some(other) and before.keys[one] != after.keys[other] {
        settled.add(one, other)
      }
    }

    if settled == given { break }
    joined = Sides(before.org, after.org, settled)
    rival = best_found(joined)
    if Tally(joined, pairs).cost() < Tally(joined, rival).cost() { break }
    next = seats.follow(sides, clues, pairing.by_keys(before.keys, after.keys, rival))
    if next.forward == rival.forward { return next }
    if lineup.score(sides, pairs) < lineup.score(sides, next) { break }
    pairs = next
  }

  pairs
}

// Nothing is proved of how seats are guessed, so each guess is checked as it's added to `equal`.
fn with_guesses(
  current: Org,
  proposed: Org,
  given: Known,
  naming: Naming,
  equal: Pairing,
  guessed: Pairing,
) -> Pairing {
  require equal.forward.size == current.size() and equal.backward.size == proposed.size()
  claim result.forward.size == current.size() and result.backward.size == proposed.size()
  claim every one, was in current.positions {
    result.forward[one] == equal.forward[one]
      or (equal.forward[one] is none
        and result.forward[one] is some(other)
        and given.leaves_open(one, other)
        and naming.shares_title_or_name(was.label, proposed.positions[other].label))
  }

  var pairs = copy equal
  for one, was in current.positions {
    other = guessed.forward[one] else continue
    if not pairs.add(one, other) { continue }
    if not given.leaves_open(one, other) { panic("a guess leaves alone those who are given") }
    if not naming.shares_title_or_name(was.label, proposed.positions[other].label) {
      panic("a guess shares a title or a name")
    }
  }

  pairs
}

// The search goes by hashes and stops when its steps run out, so nothing is proved of its answer.
fn best_found(sides: Sides) -> Pairing {
  // One guess trusts where people sit, and the other starts from the distinctive teams.
  in_place = Tally(sides, guess.complete(sides, []))
  var best =
    Tally(sides, guess.complete(sides, sides.distinctive.map((one, other) => (one, other))))
  ways = [Feature.bearing, :look, :shape].flat_map(feature => single_move.find(sides, feature))
  for given in Set.of(ways) {
    rival = Tally(sides, guess.complete(sides, given))
    if rival.cost() < best.cost() { best = rival }
  }

  // The distinctive teams are given their best chance before anything may break them up.
  if best.cost().is_complex {
    area_search.improve(edit best, keeps_teams: true)
    blend.improve(edit best, in_place.pairs)
    area_search.improve(edit best, keeps_teams: false)
  }

  if best.cost() < in_place.cost() { best.pairs } else { in_place.pairs }
}
