// Where a trip stands. It's a draft until it's first submitted, and from then on it has a claim.

pub table Status | title: Str {
  draft          | "Draft"
  waiting        | "Waiting"
  returned       | "Returned"
  accepted       | "Accepted"
  withdrawn      | "Withdrawn"
}

// Whether the claim has been paid or may yet be, which locks its trip and reserves its meals.
pub fn Status.is_standing(self) -> Bool {
  claim result == (self is not :draft | :returned | :withdrawn)

  self is :waiting | :accepted
}

// How a list of claims is sorted at first. Whoever has waited longest is at the front of the queue.
pub fn Status.usual_order(self) -> Str {
  if self is :waiting { "since" } else { "-since" }
}
