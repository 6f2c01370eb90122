// An approver reviews a claim, through the page.
import test_tabs { css }
import server/scenarios { wait }
import ./helpers/browser { Detour, make_detour }
import ./helpers/company
import ./helpers/samples { feb_meal }
import ./helpers/travelers { enter, mark, send_in, submitted, withdraw_claim }
import ./main { play }

with scenarios

test "an approver reads a claim and accepts it, and the traveler's screen follows" with test_tabs {
  play(() => {
    firm = company.set_up()
    id = enter(firm.ann, firm.roadshow())
    mark(firm.ann, id, feb_meal(2, :dinner))
    send_in(firm.ann, id)
    (tab, anns_tab) = (firm.pat.open_tab("/claims/{id}"), firm.ann.open_tab("/trips/{id}"))
    expect tab.is_visible("ann (ann@example.com)")
      and tab.texts(css(".provided")) == ["Provided Riga"]
    expect tab.texts(css(".day .day-total, .total")) == ["$70.50", "$40.00", "$20.00", "$130.50"]
    tab.click("Accept the claim")
    wait(15s)
    expect anns_tab.texts(css(".history strong")) == ["Submitted by ann", "Accepted by pat"]
    expect anns_tab.is_visible("Accepted for payment") and not tab.is_visible("Accept the claim")
  })
}

test "an approver returns a claim with just the meals that they chose" with test_tabs {
  play(() => {
    firm = company.set_up()
    id = submitted(firm.ann, firm.roadshow())
    tab = firm.pat.open_tab("/claims/{id}")
    for meal in ["Dinner on Mon, Feb 2", "Lunch on Mon, Feb 2", "Lunch on Sun, Feb 1"] {
      tab.click(meal)
      tab.type("Question about {meal}", "{meal}?")
    }

    tab.click("Don't ask about Lunch on Mon, Feb 2")
    expect not tab.is_visible("Accept the claim")
    tab.click("Return with 2 questions")
    expect tab.texts(css(".message small, .message p")) == [
      "pat questioned $25.00",
      "Lunch on Sun, Feb 1?",
      "pat questioned $20.25",
      "Dinner on Mon, Feb 2?",
    ]
  })
}

test "an approver's unsent questions are still there after a detour" with test_tabs {
  detour = each(Detour.reload, Detour.link_and_back)
  play(() => {
    firm = company.set_up()
    tab = firm.pat.open_tab("/claims/{submitted(firm.ann, firm.roadshow())}")
    for meal in ["Lunch on Sun, Feb 1", "Dinner on Mon, Feb 2"] {
      tab.click(meal)
      tab.type("Question about {meal}", "{meal}?")
    }

    make_detour(tab, detour)
    expect tab.texts(css(".questioned")) == ["$25.00 Oslo", "$20.25 Riga"]
    tab.click("Return with 2 questions")
    expect tab.texts(css(".message p")) == ["Lunch on Sun, Feb 1?", "Dinner on Mon, Feb 2?"]
  })
}

test "unsent questions outlast a withdrawal, and Return is stopped once" with test_tabs {
  play(() => {
    firm = company.set_up()
    id = submitted(firm.ann, firm.roadshow())
    tab = firm.pat.open_tab("/claims/{id}")
    tab.click("Lunch on Sun, Feb 1")
    tab.type("Question about Lunch on Sun, Feb 1", "On the plane?")
    withdraw_claim(firm.ann, id)
    wait(15s)
    send_in(firm.ann, id)
    wait(15s)
    tab.click("Return with 1 question")
    expect tab.has_text(css("body"), "has changed since") and tab.is_visible("Waiting")
    tab.click("Return with 1 question")
    expect tab.texts(css(".message p")) == ["On the plane?"]
  })
}

test "Accept is stopped once if the claim was swapped while it was on the screen" with test_tabs {
  play(() => {
    firm = company.set_up()
    id = submitted(firm.ann, firm.roadshow())
    tab = firm.pat.open_tab("/claims/{id}")
    withdraw_claim(firm.ann, id)
    wait(15s)
    firm.raise_lunch()
    send_in(firm.ann, id)
    wait(15s)
    tab.click("Accept the claim")
    expect tab.has_text(css("body"), "has changed since") and tab.is_visible("Waiting")
    tab.click("Accept the claim")
    expect tab.is_visible("Accepted by pat") and tab.texts(css(".total")) == ["$160.75"]
  })
}

test "an approver's own claim has no buttons, and a traveler can't open it" with test_tabs {
  play(() => {
    firm = company.set_up()
    id = submitted(firm.pat, firm.roadshow())
    tab = firm.pat.open_tab("/claims/{id}")
    expect not tab.is_visible("Accept the claim") and tab.is_disabled("Lunch on Sun, Feb 1")
    expect firm.ann.open_tab("/claims/{id}").is_visible("Only approvers can review claims.")
  })
}
