#!/usr/bin/env python3
# Fills the built server's memory until it refuses new data. Bad content can still be recalled, and
# the queue moves on when the server is restarted with more.
import itertools
import os
import socket
import subprocess

STAFF_TOKEN = "0123456789abcdef"
DIGEST = "ab" * 32
PORT = int(os.environ["PORT"])


# A refusal for want of room closes the connection, so each request has its own.
def client(sign_in):
    def send(request):
        with socket.create_connection(("127.0.0.1", PORT), 60) as connection:
            with connection.makefile() as replies:
                connection.sendall(f"{sign_in}\n".encode())
                assert replies.readline() == "OK\n"
                connection.sendall(f"{request}\n".encode())
                try:
                    return replies.readline().strip()
                except ConnectionResetError:
                    return "reset"

    return send


staff = client(f"STAFF {STAFF_TOKEN}")
fillers = itertools.count()


def add_kiosk(name):
    token = staff(f"ADD {name} {name} en {name}").removeprefix("OK ")
    return client(f"KIOSK {name} {token}")


def expect(caller, request, expected):
    reply = caller(request)
    assert reply == expected, f"{request} gave {reply}"


# Queues large releases and then small ones, until there's no room for either.
def fill_memory(room, refusal):
    for padding in [700, 0]:
        rooms = ",".join([room, *map(str, range(padding))])
        while (reply := staff(f"RELEASE f{next(fillers)} /f {DIGEST} 60 rooms={rooms}")) != refusal:
            assert reply.startswith("OK "), reply


# Each kiosk is its own model, so every one of them is in each first wave.
def recall_when_full(kiosks, refusal, status_of_next):
    names = [f"k{i:063}" for i in range(kiosks)]
    broken, other, *_ = map(add_kiosk, names)
    for release in [1, 2, 3]:
        expect(staff, f"RELEASE r{release} /r{release} {DIGEST} 60", f"OK {release}")
    for kiosk in [broken, other]:
        expect(kiosk, "POLL", f"OK install 1 /r1 {DIGEST} 60")

    fill_memory(names[0], refusal)
    expect(broken, "FAILED 1", "OK")
    expect(staff, "STATUS", "OK reverting waiting=2")
    for kiosk in [broken, other]:
        expect(kiosk, "POLL", "OK revert factory")
        expect(kiosk, "APPLIED factory", "OK")
    expect(staff, "STATUS", status_of_next.format(2))
    expect(staff, "WITHDRAW 2", "OK")
    expect(staff, "STATUS", status_of_next.format(3))
    expect(staff, "PAUSE", "OK")
    expect(staff, "STATUS", status_of_next.format(3).replace("blocked", "queued") + " paused")


def with_server(folder, run, memory="48M"):
    server = subprocess.Popen(
        [os.environ["PROGRAM"], "--listen", f"127.0.0.1:{PORT}", "--data", folder],
        env={**os.environ, "STAFF_TOKENS": f"ann:{STAFF_TOKEN}", "STET_MEMORY": memory},
        stdout=subprocess.PIPE,
    )
    try:
        assert server.stdout.readline().startswith(b"listening")
        run()
    finally:
        server.kill()
        server.wait()


with_server("small", lambda: recall_when_full(2, "ERR down", "OK rolling wave=1 release={} passed=0 waiting=2"))

# With this many kiosks, what's left isn't even enough to plan a wave.
with_server("large", lambda: recall_when_full(1000, "reset", "OK blocked release={}"))


# Whichever way a rollout ends while memory is short, the next release starts at a restart with more.
def resume_after(folder, recall):
    def leave_blocked():
        names = [f"k{i:063}" for i in range(1000)]
        _, broken, *_ = map(add_kiosk, names)
        for release in [1, 2]:
            expect(staff, f"RELEASE r{release} /r{release} {DIGEST} 60", f"OK {release}")
        assert staff(f"ADD stand-in {names[1]} en loft").startswith("OK ")
        for step in recall:
            if step == "fill":
                fill_memory(names[0], "reset")
            else:
                caller = staff if step.startswith(("AWAY", "WITHDRAW")) else broken
                reply = caller(step.format(names[1]))
                assert reply.startswith("OK"), f"{step} gave {reply}"
        expect(staff, "STATUS", "OK blocked release=2")

    with_server(folder, leave_blocked)
    with_server(folder, lambda: expect(staff, "STATUS", "OK rolling wave=1 release=2 passed=0 waiting=1000"), "512M")


resume_after("withdrawn", ["fill", "WITHDRAW 1"])
resume_after("reverted", ["POLL", "fill", "FAILED 1", "POLL", "APPLIED factory"])
resume_after("away", ["POLL", "AWAY {}", "fill", "FAILED 1"])

# A restart with no more memory still lets staff recall content.
with_server("large", lambda: expect(staff, "WITHDRAW 3", "OK"))
