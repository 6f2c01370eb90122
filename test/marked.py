#!/usr/bin/env python3
# Marks every meal of 498 year-long drafts as provided, on the built server. Each submission looks
# through all of those marks, and has to fit a request's limit on time. So does a claim's screen that
# names a year of meals which another claim has let go.
import sys

sys.dont_write_bytecode = True
from client import call, enter, running_server, submit

with running_server() as place:
    drafts = [enter("2004-01-01", "2004-12-31", place) for _ in range(498)]
    slots = [line["slot"] for line in call("my_trips/one", id=drafts[0])["statement"]["lines"]]
    for trip in drafts[1:]:
        call("trips/set_provided", id=trip, slots=slots, is_provided=True)
    assert "Breakfast on 2004-01-01 is marked" in call("my_trips/one", id=drafts[0])["obstacle"]

    shorter, longer = enter("2008-01-01", "2008-12-30", place), enter("2008-01-01", "2008-12-31", place)
    slowest = max(submit(shorter), submit(longer))
    assert call("my_trips/one", id=longer)["let_go"] == []
    call("submitting/withdraw", seen=call("my_trips/one", id=shorter)["quote"]["version"])
    assert len(call("my_trips/one", id=longer)["let_go"]) == 365 * 3
    print(f"The slowest submission took {slowest * 1000:.0f} ms.")
