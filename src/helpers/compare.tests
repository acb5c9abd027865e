// Helpers that let a test compare two charts.
import ../changes { Changes }
import ../comparison
import ../naming { Naming }
import ../org { Org }
import ../pairing/matching
import ../reading/chart

pub fn compared(current: Org, proposed: Org, naming: Naming? = none) -> Changes {
  changes.find(current, proposed, matching.pair_up(current, proposed, naming: naming))
}

// The printed changes between two typed charts.
pub fn report_on(current: Str, proposed: Str) -> Text {
  comparison.text(chart.read(current).org, chart.read(proposed).org)
}
