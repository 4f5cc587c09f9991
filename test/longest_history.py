#!/usr/bin/env python3
# Gives the built server the most releases and kiosks. A round of idle POLLs has to take well under
# the minute between them, whether those releases are queued or withdrawn.
from subprocess import DEVNULL

from harness import DIGEST, Fleet, in_parallel, running_server, sign_in_staff, time_limit, timed

IDS = range(1, 100_001)
NAMES = [f"k{i}" for i in range(1, 5000)]  # The foyer's kiosk makes 5,000.
AT_ONCE = 100

fleet = Fleet(AT_ONCE)


# Shares the requests among many staff connections, so that their writes are saved together.
def send_as_staff(requests):
    def run(batch):
        with sign_in_staff() as staff:
            staff.expect_all_ok(batch)

    in_parallel(run, [requests[i::AT_ONCE] for i in range(AT_ONCE)], AT_ONCE)


def time_round(status):
    with timed(f"with the releases {status}, a round", max_seconds=20):
        fleet.for_each(NAMES, lambda kiosk: kiosk.expect("POLL", "OK keep factory"))


# The log would have a line for each release.
with running_server(log=DEVNULL) as server, time_limit(server, 400):
    send_as_staff(["ADD foyer touch en foyer"])
    send_as_staff([f"RELEASE r{i} /r{i} {DIGEST} 40 rooms=foyer" for i in IDS])
    with sign_in_staff() as staff:
        for name in NAMES:
            fleet.add(staff, name, f"touch en room-{name}")
    time_round("queued")

    # The oldest goes last, so that no other has to start.
    send_as_staff([f"WITHDRAW {i}" for i in IDS[1:]])
    send_as_staff(["WITHDRAW 1"])
    time_round("withdrawn")
