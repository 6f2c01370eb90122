// Choosing a destination or a time zone by typing its name.
import test_tabs { BrowserTab, css }
import unicode
import server/scenarios
import ../share/rates { Destination, Rates }
import ./destinations
import ./helpers/clients { signed_in }
import ./helpers/company { Company }
import ./helpers/samples { day_in, oslo }
import ./helpers/travelers { enter }
import ./main { play }
import ./my_trips

with scenarios

fn add_cities(firm: Company, country: Str, count: Int = 100) {
  dear = Rates { breakfast: 23, lunch: 26, dinner: 38 }
  for n in 1..=count {
    _ = firm.admin.send(Server.destinations.add(Destination {
      name: "City {n}, {country}",
      rates: dear,
    }))
  }
}

fn add_country(firm: Company, name: Str) -> Text {
  standard = Rates { breakfast: 16, lunch: 19, dinner: 28 }
  firm.admin.send(Server.destinations.add(Destination { name, rates: standard }))
}

fn offered(tab: BrowserTab) -> List<Text> { tab.texts(css("[role=option]")) }

test "a destination is first for its whole name, though 100 others have that in theirs"
    with test_tabs {
  set_time_limit(2m)
  typed = each("USA", "usa")
  play(() => {
    firm = company.set_up()
    _ = add_country(firm, "USA")
    add_cities(firm, "USA")
    tab = firm.ann.open_tab("/trips/new")
    tab.type("What was the trip for?", "Visit")
    for date in ["Left on", "Arrived on, stop 1", "Returned on"] { tab.type(date, "2026-02-02") }
    for hour in ["Left at", "Arrived at, stop 1"] { tab.type(hour, "06:00") }
    tab.type("Returned at", "22:00")
    tab.type("Stop 1", typed)
    expect offered(tab)[0] == "USA"
    tab.press("enter")  // This also sends the form, as it does after any whole name.
    expect tab.texts(css(".total")) == ["$63.00"]
  })
}

test "the list says so when it leaves out a match" with test_tabs {
  set_time_limit(2m)
  play(() => {
    firm = company.set_up()
    _ = add_country(firm, "USA")
    add_cities(firm, "USA")
    tab = firm.ann.open_tab("/trips/new")
    tab.type("Stop 1", "us")
    expect offered(tab).size == 100 and tab.is_visible("1 more not listed")
    list = tab.bounding_box(css(".floating-panel"))
    expect not tab.bounding_box(css(".shortlist small")).overlaps(list)
    tab.type("Stop 1", "city")
    expect offered(tab).size == 100 and not tab.screen().contains("not listed")
  })
}

// In each group, the names are part of one another, or alike but for their accents, or hard to put
// in capitals. The cities are named after the first.
const namesakes: List<List<Text>> = [
  ["York", "New York", "York Harbor", "Ork"],
  ["Córdoba", "Cordoba", "Cordobá"],
  ["Straße", "Strass"],
  ["Işık", "İzmir"],
  ["Άργος", "Αργος"],
  [" Padded ", "Pad"],
  ["Ɫake", "서울"],
]

test "each destination is first for its name, in capitals or not, whatever else there is"
    with test_tabs {
  set_time_limit(5m)
  (names, crowd) = (each(namesakes), each(1, 100))
  play(() => {
    firm = company.set_up()
    ids = names.map(name => add_country(firm, name))
    add_cities(firm, names[0].trim(), crowd)
    tab = firm.ann.open_tab("/")
    for i, padded in names {
      name = padded.trim()
      for typed in [Text(name), unicode.upper(name), unicode.lower(name), "{name} "] {
        trip = enter(firm.ann, firm.roadshow())
        tab.visit("/trips/{trip}/edit")
        tab.type("Stop 1", typed)
        expect offered(tab).first() == name
        tab.press("enter")
        if tab.is_visible("Save") { tab.click("Save") }
        expect firm.ann.send(Server.my_trips.one(trip)).entered.stops[0].destination_id == ids[i]
      }
    }
  })
}

test "typing the name that a stop already has keeps it" with test_tabs {
  set_time_limit(2m)
  play(() => {
    firm = company.set_up()
    usa = add_country(firm, "USA")
    add_cities(firm, "USA")
    trip = enter(firm.ann, day_in(usa, "Visit"))
    tab = firm.ann.open_tab("/trips/{trip}/edit")
    for typed in ["US", "USA"] { tab.type("Stop 1", typed) }
    expect offered(tab)[0] == "USA"
    tab.press("enter")
    expect tab.texts(css(".total")) == ["$63.00"]
  })
}

test "the list has every match that isn't retired, or says how many there are" with test_tabs {
  set_time_limit(5m)
  count = each(99, 100, 101, 130)
  play(() => {
    firm = company.set_up()
    add_cities(firm, "USA", count)
    _ = firm.admin.send(Server.destinations.add(Destination {
      ..oslo(),
      name: "USA",
      is_retired: true,
    }))

    tab = firm.ann.open_tab("/trips/new")
    for (typed, matches) in [("usa", count), ("city 99", 1), ("", count + 2)] {
      tab.type("Stop 1", typed)
      expect offered(tab).size == min(matches, 100) and not offered(tab).has("USA")
      expect tab.is_visible("{matches - 100} more not listed") == (matches > 100)
    }
  })
}

test "a time zone is first for its whole name too, and that list also says when it's cut short"
    with test_tabs {
  play(() => {
    tab = signed_in("admin").open_tab("/rates")
    tab.click("Hours and settings")
    tab.type("Office time zone", "gmt")
    expect offered(tab)[0] == "GMT" and tab.screen().contains("more not listed")
    tab.type("Office time zone", "pago pago")
    expect offered(tab) == ["Pacific/Pago_Pago"] and not tab.screen().contains("not listed")
  })
}
