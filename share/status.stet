// Where a trip stands. It's a draft until it's first submitted, and from then on it has a claim.

pub table Status | title: Str {
  draft          | "Draft"
  waiting        | "Waiting"
  returned       | "Returned"
  accepted       | "Accepted"
  withdrawn      | "Withdrawn"
}

// Whether the claim has been paid or may yet be, which locks its trip and reserves its meals.
pub fn Status.is_standing(self) -> Bool {
  claim result == (self is not :draft | :returned | :withdrawn)

  self is :waiting | :accepted
}
