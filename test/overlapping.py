#!/usr/bin/env python3
# Has 600 trips of a year and 100 stops each overlap on the built server: 100 corrections of accepted
# trips, and a full quota of drafts. A trip's screen prices them all for its card, and has to fit a
# request's limit on time, or the card would stop that trip from being submitted.
import sys
import time

sys.dont_write_bytecode = True
from client import accept, call, correct, enter, itinerary, running_server, sign_in, submit

with running_server() as place:
    accepted = [enter(f"{year}-01-01", f"{year}-12-31", place) for year in range(1901, 2001)]
    for trip in accepted:
        submit(trip)
    sign_in("pat")
    for trip in accepted:
        accept(trip)
    sign_in("admin")
    leap_year = ("2004-01-01", "2004-12-31")
    for trip in accepted:
        correct(trip, itinerary(*leap_year, place))
    drafts = [enter(*leap_year, place) for _ in range(500)]
    submit(drafts[0])
    submit(accepted[0])

    started = time.monotonic()
    card = call("my_trips/one", id=drafts[1])["overlapping"]
    print(f"The trip's screen took {(time.monotonic() - started) * 1000:.0f} ms.")
    assert [line["id"] for line in card] == accepted + drafts[:1] + drafts[2:]
    assert [line["total"] for line in card] == [0] * 100 + [366 * 85.5] + [0] * 498

    sign_in("pat")
    card = call("review/one", id=accepted[0])["overlapping"]
    assert [line["id"] for line in card] == drafts[:1]
    accept(drafts[0])
