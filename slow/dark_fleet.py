#!/usr/bin/env python3
# Runs the built server with the largest fleet, all of it in a watched release's first wave. Every
# kiosk passes during a pause and goes dark, and the last one to be heard from makes the release live.
# It takes over a minute. Run it in an empty folder, with the built server in PROGRAM and a free PORT.
import os
import socket
import subprocess
import time
from concurrent.futures import ThreadPoolExecutor

KIOSKS = 5000
WATCH = 30  # A round of calls has to fit in this.
STAFF_TOKEN = "0123456789abcdef"
DIGEST = "ab" * 32
PORT = int(os.environ["PORT"])


class Client:
    def __init__(self, sign_in):
        self.connection = socket.create_connection(("127.0.0.1", PORT), 60)
        self.replies = self.connection.makefile()
        self.expect(sign_in, "OK")

    def __enter__(self):
        return self

    def __exit__(self, *_):
        self.replies.close()
        self.connection.close()

    def send(self, request):
        self.connection.sendall(f"{request}\n".encode())
        return self.replies.readline().strip()

    def expect(self, request, expected):
        reply = self.send(request)
        assert reply == expected, f"{request} gave {reply}"

    def waiting(self):
        names = []
        while count := int(self.send(f"WAITING {names[-1] if names else ''}").split()[1]):
            names += [self.replies.readline().split()[0] for _ in range(count)]
        return names


def for_each_kiosk(label, tokens, act):
    def run(name):
        with Client(f"KIOSK {name} {tokens[name]}") as kiosk:
            act(kiosk)

    began = time.monotonic()
    with ThreadPoolExecutor(200) as pool:
        list(pool.map(run, tokens))
    print(f"{label} took {time.monotonic() - began:.1f} s")


def poll(action):
    return lambda kiosk: kiosk.expect("POLL", f"OK {action} 1 /r1 {DIGEST} 1")


def pass_trial(kiosk):
    kiosk.expect("APPLIED 1", "OK")
    while (reply := kiosk.send("HEALTHY 1")) != "OK passed":
        assert reply == "OK trying", reply
        time.sleep(0.1)


def run(staff):
    names = [f"k{i:04}" for i in range(KIOSKS)]
    tokens = {name: staff.send(f"ADD {name} {name} en {name}").removeprefix("OK ") for name in names}
    staff.expect(f"RELEASE first /r1 {DIGEST} 1 watch={WATCH}", "OK 1")
    for_each_kiosk("collecting the orders", tokens, poll("install"))
    staff.expect("PAUSE", "OK")
    for_each_kiosk("the trials", tokens, pass_trial)

    time.sleep(WATCH + 0.1)
    staff.expect("RESUME", "OK")
    began = time.monotonic()
    staff.expect("STATUS", f"OK rolling wave=1 release=1 passed={KIOSKS} waiting={KIOSKS} dark={KIOSKS}")
    assert staff.waiting() == names
    print(f"listing the dark kiosks took {time.monotonic() - began:.1f} s")

    last = {names[-1]: tokens.pop(names[-1])}
    for_each_kiosk("ending the others' darkness", tokens, poll("keep"))
    staff.expect("STATUS", f"OK rolling wave=1 release=1 passed={KIOSKS} waiting=1 dark=1")
    for_each_kiosk("ending the hold", last, poll("keep"))
    staff.expect("STATUS", "OK idle")


server = subprocess.Popen(
    [os.environ["PROGRAM"], "--listen", f"127.0.0.1:{PORT}"],
    env={**os.environ, "STAFF_TOKENS": f"ann:{STAFF_TOKEN}"},
    stdout=subprocess.PIPE,
)
try:
    assert server.stdout.readline().startswith(b"listening")
    with Client(f"STAFF {STAFF_TOKEN}") as staff:
        run(staff)
finally:
    server.kill()
    server.wait()
