#!/usr/bin/env python3
# Kiosks keep their connections open until the built server has no place for another. A failure and
# a withdrawal still get through.
import os
import resource
import socket
import subprocess
import time

STAFF_TOKEN = "0123456789abcdef"
DIGEST = "ab" * 32
PORT = int(os.environ["PORT"])
MAX_FILES = 256


def send(connection, request):
    connection.sendall(f"{request}\n".encode())
    with connection.makefile() as replies:
        return replies.readline().strip()


def connect():
    return socket.create_connection(("127.0.0.1", PORT), 60)


def expect(connection, request, expected):
    reply = send(connection, request)
    assert reply == expected, f"{request} gave {reply}"


server = subprocess.Popen(
    [os.environ["PROGRAM"], "--listen", f"127.0.0.1:{PORT}"],
    env={**os.environ, "STAFF_TOKENS": f"ann:{STAFF_TOKEN}"},
    stdout=subprocess.PIPE,
    preexec_fn=lambda: resource.setrlimit(resource.RLIMIT_NOFILE, (MAX_FILES, MAX_FILES)),
)
try:
    assert server.stdout.readline().startswith(b"listening")
    with connect() as staff:
        expect(staff, f"STAFF {STAFF_TOKEN}", "OK")
        tokens = [send(staff, f"ADD k{i} touch en hall").removeprefix("OK ") for i in range(MAX_FILES)]
        for release in [1, 2]:
            expect(staff, f"RELEASE r{release} /r{release} {DIGEST} 60", f"OK {release}")

    # The last of them are turned away, or take the places of the first.
    idle = []
    for i in range(1, MAX_FILES):
        idle.append(connect())
        reply = send(idle[-1], f"KIOSK k{i} {tokens[i]}")
        assert reply in ["OK", "ERR overloaded"], reply
    time.sleep(7)

    with connect() as broken, connect() as staff:
        expect(broken, f"KIOSK k0 {tokens[0]}", "OK")
        expect(staff, f"STAFF {STAFF_TOKEN}", "OK")
        expect(broken, "POLL", f"OK install 1 /r1 {DIGEST} 60")
        expect(broken, "FAILED 1", "OK")
        expect(staff, "WITHDRAW 2", "OK")
finally:
    server.kill()
    server.wait()
