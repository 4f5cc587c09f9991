#!/usr/bin/env python3
# Kiosks keep their connections open until the built server has no place for another. A failure and
# a withdrawal still get through.
import time

from harness import DIGEST, STAFF_TOKEN, Client, running_server, sign_in_staff

MAX_FILES = 256

with running_server(max_files=MAX_FILES):
    with sign_in_staff() as staff:
        tokens = [staff.add(f"k{i}", "touch en hall") for i in range(MAX_FILES)]
        for release in [1, 2]:
            staff.expect(f"RELEASE r{release} /r{release} {DIGEST} 60", f"OK {release}")

    # The last of them are turned away, or take the places of the first.
    idle = []
    for i in range(1, MAX_FILES):
        idle.append(Client())
        reply = idle[-1].send(f"KIOSK k{i} {tokens[i]}")
        assert reply in ["OK", "ERR overloaded"], reply
    time.sleep(7)

    with Client() as broken, Client() as staff:
        broken.expect(f"KIOSK k0 {tokens[0]}", "OK")
        staff.expect(f"STAFF {STAFF_TOKEN}", "OK")
        broken.expect("POLL", f"OK install 1 /r1 {DIGEST} 60")
        broken.expect("FAILED 1", "OK")
        staff.expect("WITHDRAW 2", "OK")
