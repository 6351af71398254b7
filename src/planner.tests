// A planner at the same turn, with its stand, copies and burdens worked out again from the orchard.
pub fn afresh(planner: Planner, edit kinships: Kinships, culled: Set<CloneId>) -> Planner {
  Planner {
    ..Planner(planner.stand.orchard, edit kinships, planner.limits, planner.min_copies, culled),
    first_crop: planner.first_crop,
  }
}
