import ./branching { Plan }

// Every way to split a square whose side is 2^height down to cells.
pub fn every_plan(height: Int) -> List<Plan> {
  if height == 0 { return [[]] }
  var plans = List<Plan>()
  for split in 1..=min(height, 3) {
    for below in every_plan(height - split) { plans.push(below + [split]) }
  }

  plans
}
