#!/usr/bin/env python3
# Fills one person's quota on the built server: 400 day trips, and then 100 trips of a year and 100
# stops each. The rules on every change read all of that person's claims, and a scene can't show
# that they fit a request's limit on time. Every meal of those years is then questioned, and one
# year is entered afresh, with its dinners answered and its other meals marked as provided. Once
# that's accepted, it's corrected as often as it may be, each time to another year.
import datetime
import pathlib
import sys

sys.dont_write_bytecode = True
sys.path.append(str(pathlib.Path(__file__).resolve().parents[1] / "test"))
from client import accept, call, correct, enter, itinerary, running_server, sign_in, submit


def question_every_meal(trip):
    claim = call("review/one", id=trip)
    questions = [{"slot": line["slot"], "text": "?" * 500} for line in claim["statement"]["lines"]]
    call("review/send_back", seen=claim["submission"], questions=questions)


with running_server() as place:
    years = [(f"{year}-01-01", f"{year}-12-31") for year in range(1901, 2001)]
    days = [datetime.date(2001, 1, 1) + datetime.timedelta(i) for i in range(400)]
    ids = [enter(first, last, place) for first, last in list(zip(days, days)) + years]
    slowest = max(submit(trip) for trip in ids)
    trips = call("my_trips/list")
    assert [trip["status"] for trip in trips] == ["waiting"] * 500
    assert sum(trip["total"] for trip in trips) == (36_525 + 400) * 85.5

    sign_in("pat")
    accept(ids[0])  # to make room
    for trip in ids[400:]:
        question_every_meal(trip)
    sign_in("admin")
    afresh = enter(*years[-1], place)
    questions = call("my_trips/one", id=afresh)["questions"]
    assert [question["is_settled"] for question in questions] == [False] * 1098
    slots = [question["answer"]["slot"] for question in questions]
    provided = [slot for slot in slots if slot["meal"] != "dinner"]
    call("trips/set_provided", id=afresh, slots=provided, is_provided=True)
    for slot in [slot for slot in slots if slot["meal"] == "dinner"]:
        call("answers/write", id=afresh, slot=slot, edited={"was": "", "now": "!" * 500})
    slowest = max(slowest, submit(afresh))
    sign_in("pat")
    threads = call("review/one", id=afresh)["threads"]
    assert [len(thread["messages"]) for thread in threads] == [1, 1, 2] * 366

    accept(afresh)
    for year in range(1801, 1850):
        sign_in("admin")
        correct(afresh, itinerary(f"{year}-01-01", f"{year}-12-31", place))
        slowest = max(slowest, submit(afresh))
        sign_in("pat")
        accept(afresh)
    # The clock may pass into a new month meanwhile.
    accepted = call("review/one", id=afresh, version=1)["versions"]["accepted"]
    months = {version["at"][:7] for version in accepted}
    payments = [paid for month in months for paid in call("payroll/for_month", wanted=month)["payments"]]
    amounts = [paid["total"] for paid in payments if paid["id"] == afresh]
    assert len(amounts) == 50 and sum(amounts) == 365 * 85.5
    print(f"The slowest submission took {slowest * 1000:.0f} ms.")
