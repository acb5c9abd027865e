import random
import ../helpers/plan { random_plan }
import ./pairing_model

test "the running counts agree with the report, however the pairs are changed" (seed: u32) {
  var rng = random.new(seed), plan = random_plan(edit rng, rng.between(2, 8))
  plan.add_dotted(edit rng, 3)
  var moved = copy plan
  moved.move_team(edit rng)
  moved.add_dotted(edit rng, rng.below(2))
  (current, proposed) = (plan.build(0), moved.build(1))
  sides = Sides(current, proposed)
  var tally = Tally(sides, Pairing(current.size(), proposed.size()))
  for _ in 0..40 {
    one = rng.below(current.size())
    alike = sides.after.by_key.get(sides.before.keys[one]) else []
    tally.set(one, rng.choice(alike.filter(other => tally.pairs.backward[other] is none)))

    (cost, found) = (tally.cost(), changes.find(current, proposed, tally.pairs))
    expect cost.moves == found.moves.size
    expect cost.movers == found.moves.values().sum(ids => ids.size)
    expect cost.broken_teams
      == pairing_model.outcome(current, proposed, tally.pairs.forward).broken.size
    expect cost.other_changes
      == found.added.size
        + found.removed.size
        + found.recast.size
        + found.dotted_added.size
        + found.dotted_removed.size
  }
}
