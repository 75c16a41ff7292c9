// What the administrator sets for each category of report.
import ./terms { Points }

pub type Percent = Int where 51 <= it <= 100
pub type TotalWeight = Int where 1 <= it <= 4_000
pub type PanelSize = Int where 0 <= it <= 20

pub data Category {
  cost: Points,         // The exposure of seeing one case. It's 0 if that isn't distressing.
  percent: Percent,     // The share of all the weight that a verdict needs.
  weight: TotalWeight,  // The least weight that has to be behind it.
  panel: PanelSize,     // The most reviewers who are asked before a senior is.
}
