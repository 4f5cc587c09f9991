#!/usr/bin/env python3
# Runs the built server with the largest fleet, all of it in a watched release's first wave. Every
# kiosk passes during a pause and goes dark, and the last one to be heard from makes the release live.
# It takes over a minute. Run it in an empty folder, with the built server in PROGRAM and a free PORT.
import sys
import time
from pathlib import Path

sys.path.insert(0, str(Path(__file__).resolve().parents[1] / "test"))
from harness import DIGEST, Fleet, running_server, sign_in_staff, timed

KIOSKS = 5000
WATCH = 30  # A round of calls has to fit in this.
NAMES = [f"k{i:04}" for i in range(KIOSKS)]


def poll(action):
    return lambda kiosk: kiosk.expect("POLL", f"OK {action} 1 /r1 {DIGEST} 1")


def pass_trial(kiosk):
    kiosk.expect("APPLIED 1", "OK")
    kiosk.report_until_passed(1, gap_seconds=0.1)


with running_server(), sign_in_staff() as staff:
    fleet = Fleet(at_once=200)
    for name in NAMES:
        fleet.add(staff, name, f"{name} en {name}")
    staff.expect(f"RELEASE first /r1 {DIGEST} 1 watch={WATCH}", "OK 1")
    with timed("collecting the orders"):
        fleet.for_each(NAMES, poll("install"))
    staff.expect("PAUSE", "OK")
    with timed("the trials"):
        fleet.for_each(NAMES, pass_trial)

    time.sleep(WATCH + 0.1)
    staff.expect("RESUME", "OK")
    with timed("listing the dark kiosks"):
        staff.expect("STATUS", f"OK rolling wave=1 release=1 passed={KIOSKS} waiting={KIOSKS} dark={KIOSKS}")
        assert staff.waiting() == NAMES

    with timed("ending the others' darkness"):
        fleet.for_each(NAMES[:-1], poll("keep"))
    staff.expect("STATUS", f"OK rolling wave=1 release=1 passed={KIOSKS} waiting=1 dark=1")
    with timed("ending the hold"):
        fleet.for_each(NAMES[-1:], poll("keep"))
    staff.expect("STATUS", "OK idle")
