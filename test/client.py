# What the scripts share: starting the built server, and calling it.
import contextlib
import json
import os
import re
import subprocess
import time
import urllib.error
import urllib.request
import uuid

password = "a-long-password"
browser = urllib.request.build_opener(
    urllib.request.ProxyHandler({}), urllib.request.HTTPCookieProcessor()
)


def call(export, **arguments):
    headers = {"Content-Type": "application/json", "Idempotency-Key": str(uuid.uuid4())}
    address = f"{os.environ['URL']}/_calls/{export}"
    request = urllib.request.Request(address, json.dumps(arguments).encode(), headers)
    try:
        return json.load(browser.open(request, timeout=30))
    except urllib.error.HTTPError as refusal:
        raise SystemExit(f"{export}: {refusal.code} {refusal.read().decode()}")


def wait_for_server():
    for _ in range(300):
        try:
            return browser.open(f"{os.environ['URL']}/healthz", timeout=30)
        except OSError:
            time.sleep(0.1)
    raise SystemExit("the server didn't start")


def sign_in(name):
    call("account/sign_in", email=f"{name}@example.com", password=password)


def invite(name, role):
    call("people/invite", name=name, email=f"{name}@example.com", role=role)
    for _ in range(300):
        with open("server.log") as log:
            if link := re.search(r"/reset#([\w-]+)", log.read()):
                return call("reset/set_password", code=link[1], password=password)
        time.sleep(0.1)
    raise SystemExit("the invitation wasn't mailed")


def itinerary(first_day, last_day, place):
    left = {"date": f"{first_day}", "time": "00:00:00"}
    returned = {"date": f"{last_day}", "time": "23:59:00"}
    # No stop is reached until the end, so each meal has to look through them all.
    stops = [{"id": i, "destination_id": place, "arrived": returned} for i in range(100)]
    return {"purpose": "Posting", "left": left, "stops": stops, "returned": returned}


def enter(first_day, last_day, place):
    return call("trips/add", entered=itinerary(first_day, last_day, place))


def correct(trip, entered):
    shown = call("my_trips/one", id=trip)
    call("corrections/start", seen=shown["quote"]["version"])
    call("trips/change", id=trip, edited={"was": shown["entered"], "now": entered})
    call("corrections/explain", id=trip, edited={"was": "", "now": "!" * 500})


def accept(trip):
    call("review/accept", seen=call("review/one", id=trip)["submission"])


def submit(trip):
    quote = call("my_trips/one", id=trip)["quote"]
    started = time.monotonic()
    call("submitting/submit", seen=quote)
    return time.monotonic() - started


# Starts with the administrator signed in and Pat invited as an approver, and gives Oslo's id.
@contextlib.contextmanager
def running_server():
    # play.sh starts beside this, and takes a second or two. Under this load it sometimes fails to
    # remove Chromium's folder, so let it finish first.
    time.sleep(10)

    settings = {"ADMIN_EMAIL": "admin@example.com", "ADMIN_PASSWORD": password, "SMTP": "log"}
    with open("server.log", "w") as log:
        server = subprocess.Popen([os.environ["PROGRAM"]], env=os.environ | settings, stderr=log)
    try:
        wait_for_server()
        sign_in("admin")
        invite("pat", "approver")
        oslo = {"name": "Oslo", "rates": {"breakfast": 15, "lunch": 25, "dinner": 45.5}}
        yield call("destinations/add", destination=oslo)
    finally:
        server.terminate()
        server.wait()
