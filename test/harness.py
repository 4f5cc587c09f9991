# Starts the built server and talks to it, for the scripts in test/ and slow/. They run in an empty
# folder, with the server's path in PROGRAM and a free port in PORT.
import os
import resource
import socket
import subprocess
import sys
import threading
import time
from concurrent.futures import ThreadPoolExecutor
from contextlib import contextmanager

STAFF_TOKEN = "0123456789abcdef"
DIGEST = "ab" * 32
PORT = int(os.environ["PORT"])


# Yields the server's process once it's listening, and kills it afterward.
@contextmanager
def running_server(data="data", memory=None, max_files=None, log=None):
    def limit_files():
        resource.setrlimit(resource.RLIMIT_NOFILE, (max_files, max_files))

    server = subprocess.Popen(
        server_command(PORT, data),
        env=server_environment() | ({"STET_MEMORY": memory} if memory else {}),
        stdout=subprocess.PIPE,
        stderr=log,
        preexec_fn=limit_files if max_files else None,
    )
    try:
        assert server.stdout.readline().startswith(b"listening")
        yield server
    finally:
        server.kill()
        server.wait()


def server_command(port, data):
    return [os.environ["PROGRAM"], "--listen", f"127.0.0.1:{port}", "--data", data]


def server_environment():
    return os.environ | {"STAFF_TOKENS": f"ann:{STAFF_TOKEN}"}


# Kills the server if the block takes too long, which fails every request.
@contextmanager
def time_limit(server, seconds):
    def give_up():
        print(f"killing the server after {seconds} s", file=sys.stderr)
        server.kill()

    timer = threading.Timer(seconds, give_up)
    timer.start()
    try:
        yield
    finally:
        timer.cancel()


@contextmanager
def timed(label, max_seconds=float("inf")):
    began = time.monotonic()
    yield
    seconds = time.monotonic() - began
    print(f"{label} took {seconds:.1f} s")
    assert seconds < max_seconds


# One connection to the server.
class Client:
    def __init__(self, sign_in=None):
        self.connection = socket.create_connection(("127.0.0.1", PORT), 60)
        self.replies = self.connection.makefile()
        if sign_in:
            self.expect(sign_in, "OK")

    def __enter__(self):
        return self

    def __exit__(self, *_):
        self.replies.close()
        self.connection.close()

    # Returns the reply's first line, or "reset" if the server reset the connection instead.
    def send(self, request):
        self.connection.sendall(f"{request}\n".encode())
        try:
            return self.replies.readline().strip()
        except ConnectionResetError:
            return "reset"

    def expect(self, request, expected):
        reply = self.send(request)
        assert reply == expected, f"{request} gave {reply}"

    # Returns whatever follows OK.
    def expect_ok(self, request):
        reply = self.send(request)
        assert reply.startswith("OK"), f"{request} gave {reply}"
        return reply.removeprefix("OK").strip()

    # Sends all the requests before it reads a reply, which is much faster for a long list.
    def expect_all_ok(self, requests):
        self.connection.sendall("".join(f"{request}\n" for request in requests).encode())
        for request in requests:
            reply = self.replies.readline()
            assert reply.startswith("OK"), f"{request} gave {reply}"

    # Returns the kiosk's token.
    def add(self, name, description):
        return self.expect_ok(f"ADD {name} {description}")

    # The names on every page of WAITING.
    def waiting(self):
        names = []
        while count := int(self.expect_ok(f"WAITING {names[-1] if names else ''}")):
            names += [self.replies.readline().split()[0] for _ in range(count)]
        return names

    def report_until_passed(self, release, gap_seconds):
        while (reply := self.send(f"HEALTHY {release}")) != "OK passed":
            assert reply == "OK trying", reply
            time.sleep(gap_seconds)


def sign_in_staff():
    return Client(f"STAFF {STAFF_TOKEN}")


def sign_in_kiosk(name, token):
    return Client(f"KIOSK {name} {token}")


def in_parallel(act, items, at_once):
    with ThreadPoolExecutor(at_once) as pool:
        list(pool.map(act, items))


# The kiosks that a script has added. Up to `at_once` of them are connected at a time.
class Fleet:
    def __init__(self, at_once):
        self.at_once = at_once
        self.tokens = {}

    def add(self, staff, name, description):
        self.tokens[name] = staff.add(name, description)

    # Signs in each of these kiosks, and calls `act` with its Client.
    def for_each(self, names, act):
        def run(name):
            with sign_in_kiosk(name, self.tokens[name]) as kiosk:
                act(kiosk)

        in_parallel(run, names, self.at_once)
