# Notes

## Open questions
- **Should there be a limit on the replies about one meal?** There's none but the limits on trips and submissions, and every reply is shown. So once a meal has been questioned, its traveler could add 25,000 replies about it, which makes their own trips and claims with that meal slow to open.

## Rules that always hold
### Who may see and do what
- A **traveler** sees the rates, and their own trips. They enter a trip, mark the meals that were provided, submit it, withdraw it and answer questions. Everyone is a traveler.
- An **approver** also sees every claim as it was submitted, and what's to be paid. They accept a claim, or return it with particular meals questioned.
- An **administrator** also sets the destinations, the rates and the meal hours, invites people and gives out roles. They may approve claims, except their own.
- A visitor who hasn't signed in sees nothing.
- Nobody can make an account for themselves by joining. One comes only from an administrator's invitation, or from the server's setting for adding an administrator. A request to join is refused, and sends no mail.

### Meals
- A meal is paid only if the traveler was away at its hour and it wasn't provided.
- A meal is paid at the rate of the place last reached.
- Nobody is paid for the same meal on two trips, or twice on one.
- No waiting or accepted claim pays a meal that another of that person's says was provided. If the mark was submitted first, the meal is left unpaid. If the payment was, the trip with the mark is refused until the two agree.

### Trips and claims
- Only the traveler can change their itinerary, or what they've claimed.
- Nobody else sees a trip, or a change to one, until it's submitted.
- A trip can't change while its claim is waiting or accepted.
- Only an approver accepts or returns a claim, only while it's waiting, and never their own.
- An accepted claim never changes, whatever happens to the rates. Nothing takes back a meal that it paid.
- A claim's history is never rewritten or removed.

### Questions
A question belongs to that person's meal: the traveler, the date, and breakfast, lunch or dinner.
- No claim is submitted that pays a questioned meal, unless the traveler has answered in words since it was last questioned, for at least that amount, whichever trip it's on.
- A traveler never sees, or is held up by, questions about someone else's meals.
- An answer stays private until it's submitted.

### Rates
- Only an administrator changes the destinations, the rates or the meal hours.
- A destination is never removed, so every trip can still be priced.
- The currency doesn't change once a claim has been submitted.

## Other rules that a user would notice
- A trip has from 1 to 100 stops, in the order that they were reached, and covers up to 366 days. A day trip's stop is the place that was visited.
- On the way out, before any place has been reached, the first stop's rate applies. On the way home it's the last stop's.
- Leaving on a meal's hour earns the meal, and returning on it doesn't. Reaching a place on the hour earns that place's rate.
- There's one set of meal hours, read on the local clock. Travelers enter each time as the clock showed it where they were, so a date has one breakfast, one lunch and one dinner, even across the date line.
- Trips may overlap. A meal belongs to the claim that was submitted first, for as long as that one is waiting or accepted. If it lets the meal go, a claim that's already submitted doesn't grow by itself.
- Two claims may both call a meal provided. If an accepted claim paid it, a later trip can't be submitted until its mark is cleared, and the traveler is asked to tell an approver.
- A person has up to 500 trips that haven't been accepted, counting any that they submitted and then deleted. A trip can be submitted up to 50 times.
- A trip's year, and that of a change of rates, has to have four digits.
- A trip can be planned ahead, but is only submitted once its return has passed on the office's clock, and if it comes to more than nothing.
- There's no deadline for claims. A trip follows the present rates for its dates, and today's meal hours, until it's submitted, and again if it's returned or withdrawn.
- Provided meals go by date, so a mark is dropped if its day leaves the trip. It's only submitted if the traveler was away for its meal.
- A claim is returned with at least one question. A question changes no amount.
- A trip or a claim shows every question and reply that's been submitted about its meals on any of that person's claims, even those of deleted trips, oldest first. Its meals are those that it lists, and any that its claim already has a message about. An accepted claim shows nothing said after its acceptance.
- A message from another claim names that claim's trip, as it was last submitted.
- If the last thing said about a meal, on any of that person's claims, is a question or a reply for less than a trip would pay, then that trip can't be submitted until the traveler answers on it. Otherwise the earlier reply stands. A trip that pays nothing for the meal needs no answer to another claim's question, and adds no reply unless one is written.
- An answer that was saved before the meal was questioned again has to be saved again, if the trip needs it in order to pay the meal.
- A claim's own questions also have to be settled on that claim. Before submitting again, the traveler answers each or stops claiming its meal. A meal that has gone to another trip still needs an answer.
- A claim's own question opens again if it later claims the meal for more than its last reply said, even if that's because a rate rose.
- A question on one claim doesn't stop another that's waiting from being accepted.
- A traveler can withdraw a waiting claim, and delete any trip that isn't waiting or accepted. Approvers still see what was submitted, as withdrawn.
- A retired destination can't be added to a trip, but stays on those that have it. No two destinations share a name.
- All rates are in one currency, with two decimals. Changing the currency converts nothing.
- A claim is on the payroll of the month in which it was accepted, by UTC. A month closes by the server's clock.
- An unsaved itinerary, destination or set of questions stays on the device until it's saved or canceled, even through a sign-out. Only the same account is shown it.
