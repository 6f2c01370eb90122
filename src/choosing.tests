// Choosing a destination by typing its name.
import test_tabs { BrowserTab, css }
import server/scenarios
import ../share/rates { Destination, Rates }
import ./company { Company }
import ./destinations
import ./main { play }

with scenarios

fn add_cities(firm: Company, country: Str, count: Int = 100) {
  dear = Rates { breakfast: 23, lunch: 26, dinner: 38 }
  for n in 1..=count {
    _ = firm.admin.send(Server.destinations.add(Destination {
      name: "City {n}, {country}",
      rates: dear,
    }))
  }
}

fn add_country(firm: Company, name: Str) -> Text {
  standard = Rates { breakfast: 16, lunch: 19, dinner: 28 }
  firm.admin.send(Server.destinations.add(Destination { name, rates: standard }))
}

fn offered(tab: BrowserTab) -> List<Text> { tab.texts(css("[role=option]")) }

test "a destination is first for its whole name, though 100 others have that in theirs"
    with test_tabs {
  set_time_limit(2m)
  typed = each("USA", "usa")
  play(() => {
    firm = company.set_up()
    _ = add_country(firm, "USA")
    add_cities(firm, "USA")
    tab = firm.ann.open_tab("/trips/new")
    tab.type("What was the trip for?", "Audit")
    for date in ["Left on", "Arrived on, stop 1", "Returned on"] { tab.type(date, "2026-02-02") }
    for hour in ["Left at", "Arrived at, stop 1"] { tab.type(hour, "06:00") }
    tab.type("Returned at", "22:00")
    tab.type("Stop 1", typed)
    expect offered(tab)[0] == "USA"
    tab.press("enter")
    tab.click("Lay out the meals")
    expect tab.texts(css(".total")) == ["$63.00"]
  })
}

test "the list says so when it leaves out a match" with test_tabs {
  set_time_limit(2m)
  play(() => {
    firm = company.set_up()
    _ = add_country(firm, "USA")
    add_cities(firm, "USA")
    tab = firm.ann.open_tab("/trips/new")
    tab.type("Stop 1", "us")
    expect offered(tab).size == 100
    expect tab.is_visible("Showing 100 of 101 matches. Keep typing to find the rest.")
    tab.type("Stop 1", "city")
    expect offered(tab).size == 100 and not tab.screen().contains("Showing")
  })
}
