#!/usr/bin/env python3
# Fills one person's quota on the built server: 400 day trips, and then 100 trips of a year and 100
# stops each. The rules on every change read all of that person's claims, and a scene can't show
# that they fit a request's limit on time. Every meal of those years is then questioned, and one
# year is entered afresh, with its dinners answered and its other meals marked as provided. Once
# that's accepted, it's corrected as often as it may be, each time to another year.
import datetime
import json
import os
import re
import subprocess
import time
import urllib.error
import urllib.request
import uuid

password = "a-long-password"
browser = urllib.request.build_opener(
    urllib.request.ProxyHandler({}), urllib.request.HTTPCookieProcessor()
)


def call(export, **arguments):
    headers = {"Content-Type": "application/json", "Idempotency-Key": str(uuid.uuid4())}
    address = f"{os.environ['URL']}/_calls/{export}"
    request = urllib.request.Request(address, json.dumps(arguments).encode(), headers)
    try:
        return json.load(browser.open(request, timeout=30))
    except urllib.error.HTTPError as refusal:
        raise SystemExit(f"{export}: {refusal.code} {refusal.read().decode()}")


def wait_for_server():
    for _ in range(300):
        try:
            return browser.open(f"{os.environ['URL']}/healthz", timeout=30)
        except OSError:
            time.sleep(0.1)
    raise SystemExit("the server didn't start")


def sign_in(name):
    call("account/sign_in", email=f"{name}@example.com", password=password)


def invite(name, role):
    call("people/invite", name=name, email=f"{name}@example.com", role=role)
    for _ in range(300):
        with open("server.log") as log:
            if link := re.search(r"/reset#([\w-]+)", log.read()):
                return call("reset/set_password", code=link[1], password=password)
        time.sleep(0.1)
    raise SystemExit("the invitation wasn't mailed")


def itinerary(first_day, last_day, place):
    left = {"date": f"{first_day}", "time": "00:00:00"}
    returned = {"date": f"{last_day}", "time": "23:59:00"}
    # No stop is reached until the end, so each meal has to look through them all.
    stops = [{"id": i, "destination_id": place, "arrived": returned} for i in range(100)]
    return {"purpose": "Posting", "left": left, "stops": stops, "returned": returned}


def enter(first_day, last_day, place):
    return call("trips/add", entered=itinerary(first_day, last_day, place))


def correct(trip, entered):
    shown = call("my_trips/one", id=trip)
    call("corrections/start", seen=shown["quote"]["version"])
    call("trips/change", id=trip, edited={"was": shown["entered"], "now": entered})
    call("corrections/explain", id=trip, edited={"was": "", "now": "!" * 500})


def accept(trip):
    call("review/accept", seen=call("review/one", id=trip)["submission"])


def submit(trip):
    quote = call("my_trips/one", id=trip)["quote"]
    started = time.monotonic()
    call("submitting/submit", seen=quote)
    return time.monotonic() - started


def question_every_meal(trip):
    claim = call("review/one", id=trip)
    questions = [{"slot": line["slot"], "text": "?" * 500} for line in claim["statement"]["lines"]]
    call("review/send_back", seen=claim["submission"], questions=questions)


# play.sh starts beside this, and takes a second or two. Under this load it sometimes fails to remove
# Chromium's folder, so let it finish first.
time.sleep(10)

settings = {"ADMIN_EMAIL": "admin@example.com", "ADMIN_PASSWORD": password, "SMTP": "log"}
with open("server.log", "w") as log:
    server = subprocess.Popen([os.environ["PROGRAM"]], env=os.environ | settings, stderr=log)
try:
    wait_for_server()
    sign_in("admin")
    invite("pat", "approver")
    oslo = {"name": "Oslo", "rates": {"breakfast": 15, "lunch": 25, "dinner": 45.5}}
    place = call("destinations/add", destination=oslo)
    years = [(f"{year}-01-01", f"{year}-12-31") for year in range(1901, 2001)]
    days = [datetime.date(2001, 1, 1) + datetime.timedelta(i) for i in range(400)]
    ids = [enter(first, last, place) for first, last in list(zip(days, days)) + years]
    slowest = max(submit(trip) for trip in ids)
    trips = call("my_trips/list")
    assert [trip["status"] for trip in trips] == ["waiting"] * 500
    assert sum(trip["total"] for trip in trips) == (36_525 + 400) * 85.5

    sign_in("pat")
    accept(ids[0])  # to make room
    for trip in ids[400:]:
        question_every_meal(trip)
    sign_in("admin")
    afresh = enter(*years[-1], place)
    questions = call("my_trips/one", id=afresh)["questions"]
    assert [question["is_settled"] for question in questions] == [False] * 1098
    slots = [question["answer"]["slot"] for question in questions]
    provided = [slot for slot in slots if slot["meal"] != "dinner"]
    call("trips/set_provided", id=afresh, slots=provided, is_provided=True)
    for slot in [slot for slot in slots if slot["meal"] == "dinner"]:
        call("answers/write", id=afresh, slot=slot, edited={"was": "", "now": "!" * 500})
    slowest = max(slowest, submit(afresh))
    sign_in("pat")
    threads = call("review/one", id=afresh)["threads"]
    assert [len(thread["messages"]) for thread in threads] == [1, 1, 2] * 366

    accept(afresh)
    for year in range(1801, 1850):
        sign_in("admin")
        correct(afresh, itinerary(f"{year}-01-01", f"{year}-12-31", place))
        slowest = max(slowest, submit(afresh))
        sign_in("pat")
        accept(afresh)
    # The clock may pass into a new month meanwhile.
    accepted = call("review/one", id=afresh, version=1)["versions"]["accepted"]
    months = {version["at"][:7] for version in accepted}
    payments = [paid for month in months for paid in call("payroll/for_month", wanted=month)["payments"]]
    amounts = [paid["total"] for paid in payments if paid["id"] == afresh]
    assert len(amounts) == 50 and sum(amounts) == 365 * 85.5
    print(f"The slowest submission took {slowest * 1000:.0f} ms.")
finally:
    server.terminate()
    server.wait()
