# Notes

## Open questions
None.

## Rules that always hold
### Who may see and do what
- A **traveler** sees the rates, and their own trips. They enter a trip, mark the meals that were provided, submit it, withdraw it, answer questions and correct it once it's accepted. Everyone is a traveler.
- An **approver** also sees every claim as it was submitted, and what's to be paid. They accept a claim, or return it with particular meals questioned.
- An **administrator** also sets the destinations, the rates and the meal hours, invites people and gives out roles. They may approve claims, except their own.
- A visitor who hasn't signed in sees nothing.
- Nobody can make an account for themselves by joining. One comes only from an administrator's invitation, or from the server's setting for adding an administrator. A request to join is refused, and sends no mail.
- Nobody joins by an invitation whose known sender has since been disabled or demoted.

### Meals
- A meal is paid only if the traveler was away at its hour and it wasn't provided.
- A meal is paid at the rate of the place last reached.
- Nobody is paid for the same meal on two trips, or twice on one.
- No claim is submitted that pays a meal which any of that person's trips then shows as provided. If the mark is on a waiting or accepted claim, the meal is left unpaid. If it's on a trip or an open correction that's a draft, returned or withdrawn, the claim is refused until the two agree.
- A mark that's made after a claim was submitted doesn't change that claim, or hold it up. But the trip with the mark is refused for as long as that claim pays the meal.

### Trips and claims
- Only the traveler can change their itinerary, or what they've claimed.
- Nobody else sees a trip, or a change to one, until it's submitted.
- A trip can't change while its claim or a correction is waiting. Once it's accepted, it only changes by a correction, and is never deleted.
- Only an approver accepts or returns a claim, only while it's waiting, and never their own.
- An accepted version never changes, whatever happens to the rates, and its traveler and the approvers can always read it.
- A claim's history is never rewritten or removed.

### Corrections
The original claim is version 1, and each correction that's accepted is the next. A correction is a claim, so the other rules hold for it too. A trip's *accepted version* is its latest.
- Only the traveler corrects a claim, and nothing paid changes until someone else who may approve accepts the correction.
- However each correction ends, the latest accepted versions of a person's trips never pay the same meal twice. So the accepted version holds its meals against other trips until a correction is accepted, and a waiting correction holds its own too.
- A trip's payroll rows, over all months, add up to its latest accepted version's total, and no row's month or amount ever changes.
- A trip has one open correction at a time. It needs a written reason, and its itinerary or meals have to differ from the accepted version's.
- A correction uses the accepted version's meal hours. A meal that the accepted version lists at the same destination keeps its rate, and any other takes the present rate for its date.
- A trip's own earlier versions take no meals from its correction. Other trips do, as they stand now.

### Questions
A question belongs to that person's meal: the traveler, the date, and breakfast, lunch or dinner.
- No claim is submitted that pays a questioned meal, unless the traveler has answered in words since it was last questioned, for at least that amount, whichever trip it's on.
- A traveler never sees, or is held up by, questions about someone else's meals.
- An answer stays private until it's submitted.

### Overlapping trips
- Any other trip of that traveler's that now holds one of the meals on a trip's or a claim's screen is on its card of overlapping trips.
- The card never lists the trip itself, or another traveler's.
- The card changes no amount, and stops no submission or decision.

### Rates
- Only an administrator changes the destinations, the rates or the meal hours.
- A destination is never removed, so every trip can still be priced.
- Every destination that isn't retired can be chosen by its name.
- The currency doesn't change once a claim has been submitted.

## Other rules that a user would notice
- When an administrator is disabled or loses that role, each unused invitation whose latest link they sent is withdrawn, and restoring them doesn't bring it back. Inviting someone again makes you their sender, but a new link that they ask for themselves changes nothing. People who have joined stay, and so do invitations from before senders were saved.
- A trip has from 1 to 100 stops, in the order that they were reached, and covers up to 366 days. A day trip's stop is the place that was visited.
- On the way out, before any place has been reached, the first stop's rate applies. On the way home it's the last stop's.
- Leaving on a meal's hour earns the meal, and returning on it doesn't. Reaching a place on the hour earns that place's rate.
- There's one set of meal hours, read on the local clock. Travelers enter each time as the clock showed it where they were, so a date has one breakfast, one lunch and one dinner, even across the date line.
- Trips may overlap. A meal belongs to the claim that was submitted first, for as long as that one is waiting or accepted. If it lets the meal go, a claim that's already submitted doesn't grow by itself.
- A screen that shows something as it was submitted says only that such a meal was on another claim at that time. That's every approver's screen, a waiting claim, an accepted version, and the old side of a correction's changes.
- On a waiting claim or correction, or a latest accepted version, the traveler is also shown each such meal that no other waiting or accepted claim now holds, and told to withdraw and submit again, or to correct. An accepted version stops naming a meal once its own waiting correction holds it. A mark on a trip that can be edited holds nothing, so that meal is named, though it can't be claimed until the mark is cleared.
- A traveler's screen for a trip has a card of their other trips that overlap it, as they stand now, unless there are none. Each line has a name that links to the trip, its departure and return, its status and its total. Lines go by departure, and then by reference. A deleted trip isn't listed.
- Two trips overlap if each leaves before the other returns, or if both list the same meal. Leaving on the minute that the other returns isn't enough. A screen goes by the times and meals of the version or the correction that it shows.
- On that card, an accepted trip counts as its latest accepted version. An open correction is a line of its own, marked as one. Each is listed only if it overlaps, and the accepted version comes first in a tie.
- An approver's screen for a claim has the same card, made from what was last submitted. It leaves out a trip that was deleted, or a correction that was discarded, straight after being returned, since the claim's history already shows that. It has no drafts, and still lists as withdrawn one that was withdrawn and then deleted or discarded.
- A trip that's held up by another's mark names that meal and that trip, one meal at a time, and says to mark it here or clear it there. A mark only counts while its own screen shows it, so not once its trip is deleted, its correction is discarded, or the traveler is no longer away at that hour. A correction may still clear a mark that its own accepted version has.
- Two claims may both call a meal provided. If an accepted claim paid it, a later trip can't be submitted until its mark is cleared or a correction of that claim is accepted, and the traveler is told so.
- A person has up to 500 trips that haven't been accepted, counting any that they submitted and then deleted. A trip can be submitted up to 50 times, counting its corrections. A trip that's being corrected still counts as accepted.
- A trip's year, and that of a change of rates, has to have four digits.
- A trip can be planned ahead, but is only submitted once its return has passed on the office's clock, and if it comes to more than nothing. A correction may come to nothing.
- There's no deadline for claims. A trip follows the present rates for its dates, and today's meal hours, until it's submitted, and again if it's returned or withdrawn.
- Provided meals go by date, so a mark is dropped if its day leaves the trip. It's only submitted if the traveler was away for its meal.
- "Mark all" and "Clear all" cover a meal on every day that the traveler was away for it, even where it's on another trip. The button reads "Mark all" while any of those is unmarked, and is left out if there's only one.
- A claim is returned with at least one question. A question changes no amount. On a correction, it may be about any meal that either version lists, and one about a meal that's dropped needs an answer in words. A correction with no meal to question can't be returned.
- A trip or a claim shows every question and reply that's been submitted about its meals on any of that person's claims, even those of deleted trips, oldest first. Its meals are those that it lists, those of the version that it corrects, and any that its claim already has a message about. An accepted version shows nothing said after its acceptance. There's no limit on replies but those on trips and submissions.
- A message from another claim names that claim's trip, as it was last submitted.
- If the last thing said about a meal, on any of that person's claims, is a question or a reply for less than a trip would pay, then that trip can't be submitted until the traveler answers on it. Otherwise the earlier reply stands. A trip that pays nothing for the meal needs no answer to another claim's question, and adds no reply unless one is written.
- An answer that was saved before the meal was questioned again has to be saved again, if the trip needs it in order to pay the meal.
- A claim's own questions, including those on a correction that was discarded, also have to be settled on that claim. Before submitting again, the traveler answers each or stops claiming its meal. A meal that has gone to another trip still needs an answer.
- A claim's own question opens again if it later claims the meal for more than its last reply said, even if that's because a rate rose.
- A question on one claim doesn't stop another that's waiting from being accepted.
- A traveler can withdraw a waiting claim, and delete any trip that isn't waiting and has never been accepted. Approvers still see what was submitted, as withdrawn.
- A correction begins as the accepted version. Unless it's waiting, the traveler can discard it, and the accepted version stands. If it had been submitted, approvers still see it as withdrawn until the next is submitted, and its steps, totals and reasons stay in the history for good.
- A correction's reason is up to 500 characters, as a question or an answer is. A new name for the trip counts as a change to the itinerary, but a destination's new name doesn't.
- Both screens show a correction's reason, what changed in the itinerary, each meal that changed with its old and new amounts, and the difference in total.
- The approvers' list marks a correction as one, with its difference. A trip stays under Accepted, as its accepted version, while a correction is listed under another status.
- The traveler's list shows a trip's accepted version, and the state of any open correction. Its sums leave out corrections that haven't been accepted.
- A retired destination can't be added to a trip, but stays on those that have it. No two destinations share a name.
- A stop's field lists up to 100 matches, and the time zone's up to 30. Each says how many more there are. One whose whole name was typed comes first, in capitals or not, and then any that differ from it only in their accents. In a stop's field, Enter chooses the first.
- All rates are in one currency, with two decimals. Changing the currency converts nothing.
- A claim is on the payroll of the month in which it was accepted, by UTC. A month closes by the server's clock.
- Each accepted correction is a payroll row of its own, in the month of its acceptance, for its total less the previous version's. A row, a traveler's sum and a month's may be zero or negative, and nothing is carried forward. Each row has its own version's trip name and dates.
- The CSV ends with Left on, Returned on, Reference and Version, and a negative amount is a plain number. The reference is the trip's id, which its screens show.
- An unsaved itinerary, destination or set of questions stays on the device until it's saved or canceled, even through a sign-out. Only the same account is shown it.
