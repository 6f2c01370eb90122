# Reviews

## 2027-01-08, at f475664

### What was tried
- **On the built server:** 3,600 drawn steps of entering, marking, submitting, returning, correcting and deleting, while the meal hours moved. Every trip's meals, the traveler's card of overlapping trips and each trip's payroll sum agreed with a model written for this review.
- **Callers:** a visitor, another traveler, a demoted approver, eight submissions or acceptances at once, two administrators disabling each other, and a repeated call after the server was killed.
- **Input:** the years 1000, 9999 and 20266, trips of 366 and 367 days, odd versions and page numbers, and names with formulas, line breaks and control characters, followed into the CSV.
- **Size:** with 10,000 accepted claims, the queue, the payroll, the CSV and a list of 1,250 trips each took under 0.1 s.
- **On the page:** following the card's links with unsent text or an open dialog, a claim that changes under an approver, two edits of one itinerary, double clicks, lost replies, a year-long trip, and a phone's width.

Nothing lost data, panicked, paid a meal twice or showed anyone a draft that wasn't theirs.

Below, the meal hours and Oslo's rates are the usual ones: 07:00, 12:30 and 19:00, for $15.00, $25.00 and $45.50. Ann's "Audit" is on February 2, 2026 from 06:00 to 22:00. Her "Evening" is from February 2 at 18:00 to February 3 at 08:00. Pat is an approver.

### Bugs
**1. A meal that was submitted as provided is paid on another trip, once the first is returned over a different meal.**
- *Input:* Ann marks Audit's dinner as provided, and submits it. She enters Evening, which comes to $15.00. Pat returns Audit, questioning only its lunch. Ann submits Evening, and Pat accepts it.
- *Right answer:* that dinner isn't paid, since Ann has never cleared the mark. SPEC.md pays a meal only if it wasn't provided. NOTES.md says "No waiting or accepted claim pays a meal that another of that person's trips says was provided. If the mark was submitted first, the meal is left unpaid."
- *What happened:* Evening rose to $60.50 and went on the payroll for that. Pat's screen listed Audit as returned, with nothing about the dinner. Ann is only told when she goes back to Audit, which then can't be submitted.
- It may have been meant. NOTES.md also says that a meal belongs to a claim only while that's waiting or accepted, and a test expects this after a withdrawal. If so, the rule quoted above promises too much.

**2. A screen says that another claim covers a meal when none does.**
- *Input:* Ann submits Audit and then Evening, for $15.00. She withdraws Audit and deletes it, and opens Evening.
- *Right answer:* Evening may stay at $15.00, as NOTES.md says. But it shouldn't tell her that the dinner is covered, since nothing will pay its $45.50 unless she submits Evening again or corrects it.
- *What happened:* the dinner reads "On another trip", above "Another claim already covers some of these meals, so they aren't paid here. Check the dates of both trips." She has no other trip, and there's no card of overlapping trips.

**3. (Small) A clash of edits shows a destination's id.**
- *Input:* Ann edits a trip's return time in one tab. Elsewhere she changes its first stop from Oslo to Riga, and its times. She saves the first tab before it has heard of that.
- *Right answer:* the note under the stop names Riga, or just says that it changed.
- *What happened:* "This changed to “0668a13e0953f0ea1a2368e71633e0b4” while you were editing." Nothing was lost.

### For the owner to decide
Each of these was seen. All but the last follow from what README.md or NOTES.md says.
1. **Should a question hold up another claim that's already waiting?** Ann submits Audit and Evening. Pat returns Evening, questioning the dinner that Audit pays. Audit can still be accepted for $85.50, with the question on its screen and no answer.
2. **Should an approver's card list a deleted trip?** In bug 2, Pat's card for Evening still has Audit, as withdrawn, though the ticket says that a deleted trip isn't listed. This is the open question in NOTES.md.
3. **Is it enough that a person is an account?** An administrator invited a second address as an approver, accepted their own claim with it, and had the same day accepted for both addresses.
4. **Should a correction that lowers a claim count toward the 50 submissions?** A trip that's accepted on its 50th can never be corrected, even to give money back. The traveler can fill in the whole correction, and is only told on pressing Submit.
5. **Should deleted trips use up the 500 for good?** After 500 were submitted, withdrawn and deleted, the list of trips was empty, and a new one was refused with "Delete a draft, or wait for an approver". Neither helps, and an administrator can't either.
6. **Should a closed month be locked?** With the server's clock set back from April 1 to March 31, an acceptance added a row to March's payroll, which had been shown as closed. Only the log warned of the clock.
7. **Should "Mark all" mark a meal that's on another trip?** It skips it. When that other trip was withdrawn, the skipped lunch came back as $25.00 to be paid, beside two that were marked as provided.

## 2027-01-08, at 062c529

The code is the same as in the review above, so its bugs and questions still stand. This one looked where that one didn't.

### What was tried
- **Questions and rates, on the built server:** about 4,500 drawn steps on overlapping trips of up to three stops, while the rates changed. Each submitted rate and thread agreed with a model written for this review. No questioned meal was paid without an answer, every question could be settled, no accepted version changed, and nothing unsubmitted showed on an approver's screen for a claim.
- **Upgrades:** data saved by 7793eb3 and b98464d, with open questions, saved answers and the year 0026, was opened by this build and then corrected. No amount changed in the upgrade. Those builds then refused the newer data.
- **Accounts and mail:** odd and repeated addresses, disabled and withdrawn invitations, ADMIN_EMAIL naming a member, and a mail relay that was down across a restart and then refused one address of three.
- **The data folder:** a second server on it, and a journal that was changed, emptied or removed. None of those started. A journal that was cut short after a kill did start, without its last changes, and the log said so.
- **In Chromium:** five languages and time zones, decimal commas, unsaved forms in two tabs, an unsaved edit that outlasted an acceptance, and someone else signing in when a session ended. Also Submit pressed while a mark was still on its way, and over 1,000 random steps.
- **Size, in Chromium:** 1,100 destinations, 100 stops, 365 questions and a payroll of 3,175 rows. Each screen took under 2 s. A payroll of 60 rows was also sorted, scrolled and printed.

### Bugs
**1. A destination can't be chosen if its name is part of 100 others that sort before it.**
- *Input:* an administrator adds "USA" as a standard rate, at $16.00, $19.00 and $28.00. They add "City 1, USA" to "City 100, USA", at $23.00, $26.00 and $38.00. Ann enters a trip on February 2, 2026 from 06:00 to 22:00, and types "USA" as its stop.
- *Right answer:* the trip goes to USA, for $63.00, as it does with 99 cities. She typed the whole name of a destination that isn't retired, and no rule limits how many there are.
- *What happened:* the list had the 100 cities, and neither USA nor any sign that there were more. Leaving the field and saving was refused with "Choose one of the options." Pressing Enter replaced her text with "City 1, USA", and the trip came to $87.00. She has nothing more to type, so she can't enter the trip at its rate.

### For the owner to decide
Each of these was seen.
1. **Should a correction be able to mend a mistyped rate?** Bonn's dinner was entered as $455.00 for $45.50, and a day there was accepted for $495.00. After the rate was mended, a correction still came to $495.00, and was refused with "Nothing has changed since the accepted version." NOTES.md says that the rate is kept. The overpayment only came back by two corrections, the first of which named a place that Ann never went to.
2. **Should disabling an administrator end the invitations that they sent?** Eve invited a second address of hers as an administrator, and was then disabled. Her link still worked, and she signed in as an administrator again.
3. **What should happen to the claim of someone who has left?** After Bo was disabled, Pat could still return Bo's waiting claim. Bo can't answer it and no approver can accept it, so it stays unpaid unless Bo is enabled again.
4. **Should a name be changeable?** Once an invitation is accepted, nothing can mend the name that goes on the payroll. Everyone who is added by ADMIN_EMAIL is called "Admin", so "Accepted by" can't tell two of them apart.
