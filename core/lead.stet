// A match's lead is its strongest team's total strength, less its weakest's. A launch's own check
// of the team limit doesn't use this, so that the two can't share a mistake.

// With no teams yet, there's no lead.
pub fn lead_of(totals: [Int]) -> Int {
  strongest = totals.max() else return 0
  weakest = totals.min() else return 0
  strongest - weakest
}
