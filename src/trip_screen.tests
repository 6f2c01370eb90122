// A traveler enters a trip and marks its meals, through the page.
import test_tabs { BrowserTab, css }
import server/scenarios { wait }
import ./helpers/approvers { approve }
import ./helpers/browser { Detour, make_detour, rows_of, sign_in_by_form }
import ./helpers/clients { joined }
import ./helpers/company
import ./helpers/samples { day_in, feb_at, feb_meal }
import ./helpers/travelers { enter, mark, submitted, withdraw_claim }
import ./main { play }

with scenarios

fn fill_stop(tab: BrowserTab, number: Int, place: Str, date: Str, hour: Str) {
  tab.type("Arrived on, stop {number}", date)
  tab.type("Arrived at, stop {number}", hour)
  tab.type("Stop {number}", place)
  tab.press("enter")
}

test "a traveler enters a trip, mends a mistake, and sees it meal by meal" with test_tabs {
  set_time_limit(2m)
  play(() => {
    tab = company.set_up().ann.open_tab("/trips/new")
    tab.type("What was the trip for?", "Roadshow")
    tab.type("Left on", "2026-02-01")
    tab.type("Left at", "08:00")
    expect tab.value("Arrived on, stop 1") == "2026-02-01"
    fill_stop(tab, 1, "osl", "2026-02-01", "14:00")
    tab.click("Add a stop after stop 1")
    fill_stop(tab, 2, "rig", "2026-02-04", "16:00")
    tab.type("Returned on", "2026-02-03")
    tab.type("Returned at", "13:00")
    tab.click("Lay out the meals")
    expect tab.is_visible("Stop 2 is after you returned.")
    tab.type("Arrived on, stop 2", "2026-02-02")
    tab.click("Lay out the meals")

    expect rows_of(tab, ".tile", 3) == [
      "Not away | $25.00 Oslo | $45.50 Oslo",
      "$15.00 Oslo | $25.00 Oslo | $20.25 Riga",
      "$8.00 Riga | $12.00 Riga | Not away",
    ]
    expect tab.texts(css(".day .day-total")) == ["$70.50", "$60.25", "$20.00"]
    expect tab.texts(css(".total")) == ["$150.75"] and tab.is_visible("Feb 1 – Feb 3, 2026")
    expect tab.texts(css(".route li")) == [
      "Left Sun, Feb 1, 8:00 AM",
      "Oslo Sun, Feb 1, 2:00 PM",
      "Riga Mon, Feb 2, 4:00 PM",
      "Returned Tue, Feb 3, 1:00 PM",
    ]
  })
}

test "a half-entered itinerary is still there after a detour" with test_tabs {
  set_time_limit(2m)
  (detour, is_new) = (each(Detour.reload, Detour.link_and_back), each(true, false))
  play(() => {
    firm = company.set_up()
    id = enter(firm.ann, firm.to_oslo("Visit", feb_at(9, 6), feb_at(9, 14)))
    tab = firm.ann.open_tab(if is_new { "/trips/new" } else { "/trips/{id}/edit" })
    tab.type("What was the trip for?", "Roadshow")
    tab.type("Left on", "2026-02-01")
    tab.type("Left at", "08:00")
    fill_stop(tab, 1, "osl", "2026-02-01", "14:00")
    tab.click("Add a stop after stop 1")
    fill_stop(tab, 2, "rig", "2026-02-02", "16:00")
    make_detour(tab, detour)
    tab.type("Returned on", "2026-02-03")
    tab.type("Returned at", "13:00")
    tab.click(if is_new { "Lay out the meals" } else { "Save" })
    expect tab.texts(css("h1, .total")) == ["Roadshow", "$150.75"]
    tab.visit("/trips/new")
    expect tab.value("What was the trip for?") == ""
  })
}

test "a half-entered itinerary is gone after Cancel, and isn't shown to the next to sign in"
    with test_tabs {
  is_canceled = each(true, false)
  play(() => {
    tab = company.set_up().ann.open_tab("/trips/new")
    tab.type("What was the trip for?", "Interview")
    wait(2s)
    tab.click(if is_canceled { "Cancel" } else { "Sign out" })
    if not is_canceled { sign_in_by_form(tab, "pat", "a-password") }
    tab.click("New trip")
    expect tab.value("What was the trip for?") == "" and not tab.screen().contains("Interview")
  })
}

test "marking meals as provided, singly or for every day, takes them off the total" with test_tabs {
  play(() => {
    firm = company.set_up()
    tab = firm.ann.open_tab("/trips/{enter(firm.ann, firm.roadshow())}")
    tab.click("Dinner on Sun, Feb 1")
    tab.click("Breakfast: Mark all")
    expect tab.texts(css(".provided")) == ["Provided Oslo", "Provided Oslo", "Provided Riga"]
    expect tab.texts(css(".day .day-total")) == ["$25.00", "$45.25", "$12.00"]
    expect tab.texts(css(".sums dt")) == ["Away for 7 meals", "3 provided"]
    expect tab.texts(css(".total, .sums dd")) == ["$82.25", "$150.75", "-$68.50"]
    tab.click("Breakfast: Clear all")
    tab.click("Dinner on Sun, Feb 1")
    expect tab.texts(css(".total, .sums dd")) == ["$150.75", "$150.75"]
  })
}

test "Mark all and Clear all take in a lunch that's on another trip" with test_tabs {
  set_time_limit(2m)
  play(() => {
    firm = company.set_up()
    audit = submitted(firm.ann, firm.audit())
    tour = enter(firm.ann, firm.to_oslo("Tour", feb_at(2, 6), feb_at(4, 22)))
    tab = firm.ann.open_tab("/trips/{tour}")
    expect tab.texts(css(".total")) == ["$171.00"]
    tab.click("Lunch: Mark all")
    expect tab.texts(css(".total")) == ["$121.00"] and tab.count(css(".lunch .provided")) == 3
    expect tab.is_disabled("Submit for approval")
    expect tab.has_text(css(".summary"), "your claim for Audit pays it")

    withdraw_claim(firm.ann, audit)
    tab.reload()
    expect tab.texts(css(".total")) == ["$181.50"] and tab.count(css(".lunch .provided")) == 3
    tab.click("Lunch: Clear all")
    expect tab.texts(css(".total")) == ["$256.50"]
  })
}

test "Mark all is only under a meal that the trip has more than once" with test_tabs {
  play(() => {
    firm = company.set_up()
    id = enter(firm.ann, firm.to_oslo("Tour", feb_at(2, 6), feb_at(3, 8)))
    tab = firm.ann.open_tab("/trips/{id}")
    expect tab.texts(css(".total")) == ["$100.50"]
    expect tab.texts(css(".headings button")) == ["Mark all"]
    expect tab.is_visible("Breakfast: Mark all")
  })
}

type Lunch = paid | marked | on_another_trip | marked_and_on_another_trip

test "however two days' lunches stand, one press marks or clears both, and no other meal"
    with test_tabs {
  set_time_limit(2m)
  lunches = [each(Lunch.all), each(Lunch.all)]
  play(() => {
    firm = company.set_up()
    tour = enter(firm.ann, firm.to_oslo("Tour", feb_at(2, 6), feb_at(4, 8)))
    for i, lunch in lunches {
      if lunch is :on_another_trip | :marked_and_on_another_trip {
        _ = submitted(firm.ann, day_in(firm.oslo, "Visit", day: 2 + i))
      }

      if lunch is :marked | :marked_and_on_another_trip {
        mark(firm.ann, tour, feb_meal(2 + i, :lunch))
      }
    }

    tab = firm.ann.open_tab("/trips/{tour}")
    if lunches.any(lunch => lunch is :paid | :on_another_trip) { tab.click("Lunch: Mark all") }
    expect tab.count(css(".lunch .provided")) == 2 and tab.count(css(".provided")) == 2
    tab.click("Lunch: Clear all")
    expect tab.count(css(".provided")) == 0 and tab.is_visible("Lunch: Mark all")
  })
}

test "removing a stop prices its meals at the stop before" with test_tabs {
  play(() => {
    firm = company.set_up()
    tab = firm.ann.open_tab("/trips/{enter(firm.ann, firm.roadshow())}")
    tab.click("Change the itinerary")
    expect tab.value("Stop 2") == "Riga"
    tab.click("Remove stop 2")
    tab.click("Save")
    expect tab.texts(css(".total")) == ["$196.00"]
  })
}

test "with no destinations, a traveler is told who has to add one" with test_tabs {
  play(() => {
    expect joined("ann").open_tab("/trips/new").has_text(css("main"), "An administrator has to add")
  })
}

test "a traveler submits a trip, withdraws it and deletes it" with test_tabs {
  play(() => {
    firm = company.set_up()
    tab = firm.ann.open_tab("/trips/{enter(firm.ann, firm.roadshow())}")
    tab.click("Lunch on Sun, Feb 1")
    tab.click("Submit for approval")
    expect tab.is_visible("Waiting") and tab.is_disabled("Lunch on Sun, Feb 1")
    expect not tab.is_visible("Change the itinerary") and not tab.is_visible("Delete")
    tab.click("Withdraw to change it")
    expect tab.texts(css(".history strong, .history .number"))
      == ["Submitted by ann", "$125.75", "Withdrawn by ann"]
    tab.click("Delete")
    tab.click("Delete the trip")
    expect tab.address() == "/" and tab.is_visible("No trips yet")
  })
}

test "the list has a traveler's own trips, latest first, and adds them up" with test_tabs {
  play(() => {
    firm = company.set_up()
    _ = enter(firm.ann, firm.to_oslo("Fair", feb_at(3, 6), feb_at(3, 22)))
    _ = enter(firm.ann, firm.to_oslo("Visit", feb_at(9, 6), feb_at(9, 14)))
    for traveler in [copy firm.ann, copy firm.pat] { _ = submitted(traveler, firm.roadshow()) }
    tab = firm.ann.open_tab("/")
    expect rows_of(tab, "tbody td", 4) == [
      "Visit Oslo | Feb 9, 2026 | Draft | $40.00",
      "Fair Oslo | Feb 3, 2026 | Draft | $45.50",
      "Roadshow Oslo → Riga | Feb 1 – Feb 3, 2026 | Waiting | $150.75",
    ]
    expect tab.texts(css(".stats dd"))
      == ["$85.50", "2 trips", "$150.75", "1 trip", "$0.00", "0 trips"]
    tab.click("Fair")
    expect tab.texts(css(".tile"))
      == ["On another trip Oslo", "On another trip Oslo", "$45.50 Oslo"]
    expect tab.texts(css(".total, .sums dd")) == ["$45.50", "$85.50", "-$40.00"]
  })
}

test "a traveler is told what to do about a provided meal that another claim pays" with test_tabs {
  (is_accepted, advice) = each((false, "Withdraw that one"), (true, "Correct Roadshow"))
  play(() => {
    firm = company.set_up()
    roadshow = submitted(firm.ann, firm.roadshow())
    if is_accepted { approve(firm.pat, roadshow) }
    fair = enter(firm.ann, firm.to_oslo("Fair", feb_at(3, 6), feb_at(3, 22)))
    tab = firm.ann.open_tab("/trips/{fair}")
    tab.click("Lunch on Tue, Feb 3")
    expect tab.has_text(css(".summary"), "your claim for Roadshow pays it")
    expect tab.has_text(css(".summary"), advice) and tab.is_disabled("Submit for approval")
    tab.click("Lunch on Tue, Feb 3")
    tab.click("Submit for approval")
    expect tab.texts(css(".history .number")) == ["$45.50"]
  })
}

test "a stop that's added in the middle leaves the others alone, even a retired one"
    with test_tabs {
  set_time_limit(2m)
  play(() => {
    firm = company.set_up()
    id = enter(firm.ann, firm.roadshow())
    firm.change_destination(firm.riga, place => { place.is_retired = true })
    tab = firm.ann.open_tab("/trips/{id}/edit")
    tab.click("Add a stop after stop 1")
    fill_stop(tab, 2, "osl", "2026-02-02", "09:00")
    tab.click("Save")
    expect tab.texts(css(".route strong")) == ["Left", "Oslo", "Oslo", "Riga", "Returned"]
  })
}
