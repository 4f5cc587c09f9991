#!/usr/bin/env python3
# Fills the built server's memory until it refuses new data. Bad content can still be recalled, and
# the queue moves on when the server is restarted with more.
import itertools

from harness import DIGEST, STAFF_TOKEN, Client, running_server


# A refusal for want of room closes the connection, so each request has its own.
class ReconnectingClient(Client):
    def __init__(self, sign_in):
        self.sign_in = sign_in

    def send(self, request):
        with Client(self.sign_in) as client:
            return client.send(request)


staff = ReconnectingClient(f"STAFF {STAFF_TOKEN}")
fillers = itertools.count()


def add_kiosk(name):
    token = staff.add(name, f"{name} en {name}")
    return ReconnectingClient(f"KIOSK {name} {token}")


# Queues large releases and then small ones, until there's no room for either.
def fill_memory(room, refusal):
    for padding in [700, 0]:
        rooms = ",".join([room, *map(str, range(padding))])
        while (reply := staff.send(f"RELEASE f{next(fillers)} /f {DIGEST} 60 rooms={rooms}")) != refusal:
            assert reply.startswith("OK "), reply


# Each kiosk is its own model, so every one of them is in each first wave.
def recall_when_full(kiosks, refusal, status_of_next):
    names = [f"k{i:063}" for i in range(kiosks)]
    broken, other, *_ = map(add_kiosk, names)
    for release in [1, 2, 3]:
        staff.expect(f"RELEASE r{release} /r{release} {DIGEST} 60", f"OK {release}")
    for kiosk in [broken, other]:
        kiosk.expect("POLL", f"OK install 1 /r1 {DIGEST} 60")

    fill_memory(names[0], refusal)
    broken.expect("FAILED 1", "OK")
    staff.expect("STATUS", "OK reverting waiting=2")
    for kiosk in [broken, other]:
        kiosk.expect("POLL", "OK revert factory")
        kiosk.expect("APPLIED factory", "OK")
    staff.expect("STATUS", status_of_next.format(2))
    staff.expect("WITHDRAW 2", "OK")
    staff.expect("STATUS", status_of_next.format(3))
    staff.expect("PAUSE", "OK")
    staff.expect("STATUS", status_of_next.format(3).replace("blocked", "queued") + " paused")


# Whichever way a rollout ends while memory is short, the next release starts at a restart with more.
def resume_after(folder, recall):
    with running_server(folder, memory="48M"):
        names = [f"k{i:063}" for i in range(1000)]
        _, broken, *_ = map(add_kiosk, names)
        for release in [1, 2]:
            staff.expect(f"RELEASE r{release} /r{release} {DIGEST} 60", f"OK {release}")
        assert staff.add("stand-in", f"{names[1]} en loft")
        for step in recall:
            if step == "fill":
                fill_memory(names[0], "reset")
            else:
                caller = staff if step.startswith(("AWAY", "WITHDRAW")) else broken
                caller.expect_ok(step.format(names[1]))
        staff.expect("STATUS", "OK blocked release=2")

    with running_server(folder, memory="512M"):
        staff.expect("STATUS", "OK rolling wave=1 release=2 passed=0 waiting=1000")


with running_server("small", memory="48M"):
    recall_when_full(2, "ERR down", "OK rolling wave=1 release={} passed=0 waiting=2")

# With this many kiosks, what's left isn't even enough to plan a wave.
with running_server("large", memory="48M"):
    recall_when_full(1000, "reset", "OK blocked release={}")

resume_after("withdrawn", ["fill", "WITHDRAW 1"])
resume_after("reverted", ["POLL", "fill", "FAILED 1", "POLL", "APPLIED factory"])
resume_after("away", ["POLL", "AWAY {}", "fill", "FAILED 1"])

# A restart with no more memory still lets staff recall content.
with running_server("large", memory="48M"):
    staff.expect("WITHDRAW 3", "OK")
