// Where a trip stands. It's a draft until it's first submitted, and from then on it has a claim.

pub table Status | title: Str {
  draft          | "Draft"
  waiting        | "Waiting"
  returned       | "Returned"
  accepted       | "Accepted"
  withdrawn      | "Withdrawn"
}

// Whether what has this status has been paid or may yet be, and so can't be edited. It doesn't say
// whether a claim holds any meals, since an accepted version goes on holding its own while its
// correction is returned or withdrawn.
pub fn Status.is_standing(self) -> Bool {
  claim result == (self is not :draft | :returned | :withdrawn)

  self is :waiting | :accepted
}

// How a list of claims is sorted at first. Whoever has waited longest is at the front of the queue.
pub fn Status.usual_order(self) -> Str {
  if self is :waiting { "since" } else { "-since" }
}
