#!/usr/bin/env python3
# Fills one person's quota on the built server: 400 day trips, and then 100 trips of a year and 100
# stops each. The rules on every change read all of that person's claims, and a scene can't show
# that they fit a request's limit on time.
import datetime
import json
import os
import subprocess
import time
import urllib.error
import urllib.request
import uuid

browser = urllib.request.build_opener(
    urllib.request.ProxyHandler({}), urllib.request.HTTPCookieProcessor()
)


def call(export, **arguments):
    headers = {"Content-Type": "application/json", "Idempotency-Key": str(uuid.uuid4())}
    address = f"{os.environ['URL']}/_calls/{export}"
    request = urllib.request.Request(address, json.dumps(arguments).encode(), headers)
    try:
        return json.load(browser.open(request, timeout=30))
    except urllib.error.HTTPError as refusal:
        raise SystemExit(f"{export}: {refusal.code} {refusal.read().decode()}")


def wait_for_server():
    for _ in range(300):
        try:
            return browser.open(f"{os.environ['URL']}/healthz", timeout=30)
        except OSError:
            time.sleep(0.1)
    raise SystemExit("the server didn't start")


def submit(first_day, last_day, place):
    left = {"date": f"{first_day}", "time": "00:00:00"}
    returned = {"date": f"{last_day}", "time": "23:59:00"}
    # No stop is reached until the end, so each meal has to look through them all.
    stops = [{"id": i, "destination_id": place, "arrived": returned} for i in range(100)]
    entered = {"purpose": "Posting", "left": left, "stops": stops, "returned": returned}
    quote = call("my_trips/one", id=call("trips/add", entered=entered))["quote"]
    started = time.monotonic()
    call("submitting/submit", seen=quote)
    return time.monotonic() - started


# play.sh starts beside this, and takes a second or two. Under this load it sometimes fails to remove
# Chromium's folder, so let it finish first.
time.sleep(10)

admin = {"ADMIN_EMAIL": "admin@example.com", "ADMIN_PASSWORD": "a-long-password"}
server = subprocess.Popen([os.environ["PROGRAM"]], env=os.environ | admin)
try:
    wait_for_server()
    call("account/sign_in", email=admin["ADMIN_EMAIL"], password=admin["ADMIN_PASSWORD"])
    oslo = {"name": "Oslo", "rates": {"breakfast": 15, "lunch": 25, "dinner": 45.5}}
    place = call("destinations/add", destination=oslo)
    years = [(f"{year}-01-01", f"{year}-12-31") for year in range(1901, 2001)]
    days = [datetime.date(2001, 1, 1) + datetime.timedelta(i) for i in range(400)]
    slowest = max(submit(first, last, place) for first, last in list(zip(days, days)) + years)
    trips = call("my_trips/list")
    assert [trip["status"] for trip in trips] == ["waiting"] * 500
    assert sum(trip["total"] for trip in trips) == (36_525 + 400) * 85.5
    print(f"The slowest submission took {slowest * 1000:.0f} ms.")
finally:
    server.terminate()
    server.wait()
