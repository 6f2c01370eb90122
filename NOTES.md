# Notes

## Rules that always hold
### Who may see and do what
- Everyone is a **traveler**, who sees the rates and their own trips. An **approver** also sees every claim as it was submitted, and what's to be paid. An **administrator** may do all that an approver may. A visitor who hasn't signed in sees nothing.
- Only an administrator changes the destinations, the rates or the meal hours, invites people or gives out roles.
- An account comes only from an administrator's invitation, or from the server's setting for adding an administrator. A request to join is refused, and sends no mail. Nobody joins by an invitation whose known sender has since been disabled or demoted.
- Only the traveler changes their itinerary or what they've claimed, or corrects their claim.
- Nobody else sees a trip, a change to one or an answer until it's submitted.
- Only an approver accepts or returns a claim, only while it's waiting, and never their own.

### Meals and rates
- A meal is paid only if the traveler was away at its hour and it wasn't provided.
- A meal is paid at the rate of the place last reached.
- Nobody is paid for the same meal on two trips, or twice on one, however any correction ends. So a trip's accepted version holds its meals against other trips until a correction is accepted, and a waiting claim or correction holds its own too.
- No claim is submitted that pays a meal which any of that person's trips then shows as provided. If a waiting or accepted claim has the mark, the meal is left unpaid. If the mark is on a trip or an open correction that's a draft, returned or withdrawn, the claim is refused until the two agree. A mark that's made after a claim was submitted doesn't change that claim or hold it up, but the trip with the mark is refused for as long as that claim pays the meal.
- A destination is never removed, so every trip can still be priced. Each that isn't retired can be chosen by its name.
- The currency doesn't change once a claim has been submitted.

### Claims and corrections
The original claim is version 1, and each correction that's accepted is the next. A trip's *accepted version* is its latest. A correction is a claim, so the other rules hold for it too.
- A trip can't change while its claim is waiting. Once it's accepted, it's never deleted and only changes by a correction, and nothing paid changes until that's accepted.
- An accepted version never changes, whatever happens to the rates, and its traveler and the approvers can always read it.
- A claim's history is never rewritten or removed.
- A trip's payroll rows, over all months, add up to its accepted version's total, and no row's month or amount ever changes.
- A trip has one open correction at a time. It needs a written reason, and its itinerary or meals have to differ from the accepted version's.
- A correction uses the accepted version's meal hours. A meal that the accepted version lists at the same destination keeps its rate, and any other takes the present rate for its date.
- A trip's own earlier versions take no meals from its correction. Other trips do, as they stand now.

### Questions
A question belongs to that person's meal: the traveler, the date, and breakfast, lunch or dinner.
- No claim is submitted that pays a questioned meal, unless the traveler has answered in words since it was last questioned, for at least that amount, whichever trip it's on.
- A traveler never sees, or is held up by, questions about someone else's meals.

### Overlapping trips
- The card of overlapping trips has every other trip of that traveler's that now holds one of the meals on the screen. It never lists the trip itself or another traveler's, and it changes no amount and stops no submission or decision.

## Other rules that a user would notice
### Itineraries and meals
- A trip has from 1 to 100 stops, in the order that they were reached, and covers up to 366 days. A day trip's stop is the place that was visited.
- On the way out, before any place has been reached, the first stop's rate applies. On the way home it's the last stop's.
- Leaving on a meal's hour earns the meal, and returning on it doesn't. Reaching a place on the hour earns that place's rate.
- There's one set of meal hours, read on the local clock. Travelers enter each time as the clock showed it where they were, so a date has one breakfast, one lunch and one dinner, even across the date line.
- A trip follows the present rates for its dates, and today's meal hours, until it's submitted, and again if it's returned or withdrawn.

### Submitting, withdrawing and deleting
- A trip can be planned ahead, but is only submitted once its return has passed on the office's clock, and if it comes to more than nothing. A correction may come to nothing. There's no deadline.
- A traveler can withdraw a waiting claim, and delete any trip that isn't waiting and has never been accepted. Approvers still see what was submitted, as withdrawn.
- A person's 500 trips include any that they submitted and then deleted, but not an accepted one that's being corrected. A trip's 50 submissions include those of its corrections.

### Provided meals
- A mark goes by date, so it's dropped if its day leaves the trip. It only counts, and is only submitted, while its own screen shows it. So it holds nothing up once its trip is deleted, its correction is discarded, or the traveler is no longer away at that hour.
- Two claims may both call a meal provided. Where two trips disagree, the one that's refused names the meal and the other trip, one meal at a time. It says to mark the meal on both or to clear the mark, and if an accepted claim paid it, to have that one corrected first.
- "Mark all" and "Clear all" cover a meal on every day that the traveler was away for it, even where it's on another trip. The button reads "Mark all" while any of those is unmarked, and is left out if there's only one.

### Meals that are on another trip
- Trips may overlap. A meal belongs to the claim that was submitted first, for as long as that one holds it. If it lets the meal go, a claim that's already submitted doesn't grow by itself.
- A screen that shows something as it was submitted says only that such a meal was on another claim at that time. That's every approver's screen, a waiting claim, an accepted version, and the old side of a correction's changes.
- On a waiting claim or correction, or a latest accepted version, the traveler is also shown each such meal that no other claim now holds, and told to withdraw and submit again, or to correct. An accepted version stops naming a meal once its own waiting correction holds it. A mark on a trip that can be edited holds nothing, so that meal is named, though it can't be claimed until the mark is cleared.

### The card of overlapping trips
- Two trips overlap if each leaves before the other returns, or if both list the same meal. Leaving on the minute that the other returns isn't enough. A screen goes by the times and meals of the version or the correction that it shows, and has no card if nothing overlaps those.
- Each line has a name that links to the trip, its departure and return, its status and its total. An accepted trip counts as its accepted version, and an open correction is a line of its own, marked as one. Each is listed only if it overlaps. Lines go by departure and then by reference, with an accepted version before its correction.
- A traveler's card has their trips as they stand now, and none that's deleted. An approver's has each as it was last submitted, and no drafts. It leaves out a trip that was deleted, or a correction that was discarded, straight after being returned, since the claim's history already shows that. One that was withdrawn first is still listed, as withdrawn.

### Questions and answers
- A claim is returned with at least one question, which changes no amount. On a correction, it may be about any meal that either version lists, so a correction with no such meal can't be returned. A question, an answer or a correction's reason is up to 500 characters.
- A trip or a claim shows every question and reply that's been submitted about its meals on any of that person's claims, even those of deleted trips, oldest first. Its meals are those that it lists, those of the version that it corrects, and any that its claim already has a message about. A message from another claim names that claim's trip, as it was last submitted. An accepted version shows nothing said after its acceptance.
- A trip that pays a meal needs its own answer if the last thing said about that meal, on any claim, is a question or a reply for less. Otherwise the earlier reply stands. An answer that it needs has to be saved again if the meal has been questioned since. A trip that pays nothing for the meal needs no answer to another claim's question, and adds no reply unless one is written.
- A claim's own questions, including those on a correction that was discarded, also have to be settled on that claim. The traveler answers each, or stops claiming its meal. A meal that has gone to another trip still needs an answer in words, and so does one that the correction had already dropped. The question opens again if that claim later claims the meal for more than its last reply said, even if that's because a rate rose.

### Corrections
- A correction begins as the accepted version, and may clear a mark that this has. Unless it's waiting, the traveler can discard it, and the accepted version stands. If it had been submitted, approvers still see it as withdrawn until the next is submitted, and its steps, totals and reasons stay in the history for good.
- A new name for the trip counts as a change to the itinerary, but a destination's new name doesn't.
- Both screens show a correction's reason, what changed in the itinerary, each meal that changed with its old and new amounts, and the difference in total.
- The approvers' list marks a correction as one, with its difference. A trip stays under Accepted, as its accepted version, while a correction is listed under another status.
- The traveler's list shows a trip's accepted version, and the state of any open correction. Its sums leave out corrections that haven't been accepted.

### The payroll
- A month closes at midnight UTC, by the server's clock.
- A row, a traveler's sum and a month's may be zero or negative, and nothing is carried forward.
- The CSV ends with Left on, Returned on, Reference and Version, and a negative amount is a plain number. The reference is the trip's id, which its screens show.

### Destinations and rates
- A retired destination can't be added to a trip, but stays on those that have it.
- All rates are in one currency, with two decimals. Changing the currency converts nothing.

### Invitations
- When an administrator is disabled or loses that role, each unused invitation whose latest link they sent is withdrawn, and restoring them doesn't bring it back. Inviting someone again makes you their sender, but a new link that they ask for themselves changes nothing. An invitation from before senders were saved has no sender, so it doesn't end in this way.

### Forms
- A stop's field lists up to 100 matches, and the time zone's up to 30. Each says how many more there are. One whose whole name was typed comes first, in capitals or not, and then any that differ from it only in their accents. In a stop's field, Enter chooses the first.
- An unsaved itinerary, destination or set of questions stays on the device until it's saved or canceled, even through a sign-out. Only the same account is shown it.
