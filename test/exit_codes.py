#!/usr/bin/env python3
# The built server says by its exit code why it can't start, and leaves a running one alone.
import subprocess

from harness import PORT, running_server, server_command, server_environment, sign_in_staff


def exit_code(port, environment):
    return subprocess.run(server_command(port, "data"), env=environment, timeout=60).returncode


with running_server("data"), sign_in_staff() as staff:
    for name, room in [("door", "lobby"), ("east", "atrium"), ("west", "atrium")]:
        staff.add(name, f"touch en {room}")
    assert exit_code(PORT + 1, server_environment()) == 3
    staff.expect("STATUS", "OK idle")

without_tokens = server_environment()
del without_tokens["STAFF_TOKENS"]
assert exit_code(PORT, without_tokens) == 2
