import test_tabs { css }
import server/scenarios { wait }
import ./helpers/approvers { approve, question }
import ./helpers/company
import ./helpers/samples { day_in, feb_at, feb_meal }
import ./helpers/travelers { enter, submitted }
import ./main { play }

with scenarios

test "the queue has what's waiting, oldest first, and counts what each person has to do"
    with test_tabs {
  play(() => {
    firm = company.set_up()
    _ = submitted(firm.ann, firm.to_oslo("Visit", feb_at(9, 6), feb_at(9, 14)))
    _ = submitted(firm.pat, firm.to_oslo("Board", feb_at(5, 18), feb_at(5, 22)))
    _ = submitted(firm.ann, firm.roadshow())
    _ = enter(firm.ann, firm.to_oslo("Secret", feb_at(11, 6), feb_at(11, 9)))
    approve(firm.pat, submitted(firm.ann, firm.to_oslo("Course", feb_at(12, 6), feb_at(12, 9))))
    question(firm.pat, submitted(firm.ann, firm.to_oslo("Fair", feb_at(13, 9), feb_at(13, 14))), [
      feb_meal(13, :lunch),
    ])

    (tab, cells) = (firm.pat.open_tab("/claims"), css("tbody a, tbody strong"))
    expect tab.texts(cells) == ["Visit", "$40.00", "Board", "$45.50", "Roadshow", "$150.75"]
    expect tab.texts(css("nav .badge")) == ["2"]
    anns_tab = firm.ann.open_tab("/")
    expect anns_tab.texts(css("nav .badge")) == ["1"]
    expect anns_tab.texts(css(".stats dd"))
      == ["$40.00", "2 trips", "$190.75", "2 trips", "$15.00", "1 trip"]
    tab.click("Returned")
    expect tab.texts(cells) == ["Fair", "$25.00"]
    tab.click("Accepted")
    expect tab.texts(cells) == ["Course", "$15.00"]
    tab.click("Waiting")
    tab.type("Search", "ann riga")
    wait(2s)
    expect tab.texts(cells) == ["Roadshow", "$150.75"]

    second =
      firm.pat.send(Server.queue.list(:waiting, Query { sort: "-total", page: 2, page_size: 2 }))
    expect second.total == 3 and second.rows.map(row => row.total) == [40]
    expect firm.ann.send(Server.queue.list(:withdrawn, Query {})) fails e and e.kind is :forbidden
  })
}

test "the queue sorts by trip, by traveler or by dates, whatever is in capitals" with test_tabs {
  play(() => {
    firm = company.set_up()
    _ = submitted(firm.pat, day_in(firm.riga, "board", day: 5))
    _ = submitted(firm.ann, day_in(firm.oslo, "Visit", day: 3))
    _ = submitted(firm.admin, day_in(firm.oslo, "Course", day: 4, to: 14))
    (tab, names) = (firm.pat.open_tab("/claims"), css("tbody a"))
    expect tab.texts(names) == ["board", "Visit", "Course"]
    for (heading, order) in [
      ("Trip", "board Course Visit"),
      ("Traveler", "Course Visit board"),
      ("Dates", "Visit Course board"),
      ("Dates", "board Course Visit"),
    ] {
      tab.click(heading)
      expect tab.texts(names).join(" ") == order
    }
  })
}

test "the keyboard can find out what the menu's count and its sign-out icon mean" with test_tabs {
  set_time_limit(2m)
  play(() => {
    firm = company.set_up()
    _ = submitted(firm.ann, firm.roadshow())
    tab = firm.pat.open_tab("/account")
    for (previous, tip) in [("My trips", "1 waiting for you"), ("Your account", "Sign out")] {
      tab.press_in(previous, "tab")
      wait(1s)
      expect tab.texts(css("[role=tooltip]")) == [tip]
    }
  })
}
