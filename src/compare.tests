// Helpers that let a test compare two charts.
import ./changes { Changes }
import ./matching
import ./naming { Naming }
import ./org { Org }

pub fn compared(current: Org, proposed: Org, naming: Naming? = none) -> Changes {
  changes.find(current, proposed, matching.pair_up(current, proposed, naming: naming))
}
