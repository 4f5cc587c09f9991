#!/usr/bin/env python3
# Runs the built server with the largest fleet: a whole rollout, a failed one, a kill, and the reverts.
# The failed one names as many first kiosks as fit in a request.
# Then the whole fleet shares a room, where all but the first wave fail.
from harness import DIGEST, Fleet, running_server, sign_in_staff, time_limit, timed

KIOSKS = 5000
MAX_LINE = 4096
NAMES = [f"k{i}" for i in range(KIOSKS)]

fleet = Fleet(at_once=500)


def obey(kiosk, action, release):
    kiosk.expect("POLL", f"OK {action} {release} /r{release} {DIGEST} 2")
    kiosk.expect(f"APPLIED {release}", "OK")


def pass_trial(kiosk):
    obey(kiosk, "install", 1)
    kiosk.report_until_passed(1, gap_seconds=0.2)


def fill_fleet(staff):
    for i, name in enumerate(NAMES):
        fleet.add(staff, name, f"model{i % 40} language{i % 31} room{i // 8}")
    staff.expect("ADD extra model0 language0 room0", "ERR full")


def roll_out(staff):
    staff.expect(f"RELEASE first /r1 {DIGEST} 2", "OK 1")
    sizes = []
    while wave := staff.waiting():
        with timed(f"a wave of {len(wave)}"):
            fleet.for_each(wave, pass_trial)
        sizes.append(len(wave))
    assert sizes == [40, 80, 240, 720, 2160, 1760], sizes


# Returns the kiosks that took the release.
def fail_in_named_wave(staff):
    request, named = f"RELEASE second /r2 {DIGEST} 2 first=k1", {"k1"}
    for name in [f"k{i}" for i in range(2, KIOSKS) if i % 8]:  # Each room keeps a spare.
        if len(f"{request},{name}") <= MAX_LINE:
            request += f",{name}"
            named.add(name)
    staff.expect(request.replace("k9,", "k0,"), "ERR no_safe_wave")
    staff.expect(request, "OK 2")
    wave = staff.waiting()
    assert named <= set(wave)
    untried_models = [0, 8, 16, 24, 32]
    assert sorted(int(name[1:]) % 40 for name in set(wave) - named) == untried_models
    fleet.for_each(wave, lambda kiosk: obey(kiosk, "install", 2))
    fleet.for_each(wave[:1], lambda kiosk: kiosk.expect("FAILED 2", "OK"))
    return wave


def revert(staff, updated):
    assert staff.waiting() == updated
    fleet.for_each(updated, lambda kiosk: obey(kiosk, "revert", 1))
    fleet.for_each(NAMES, lambda kiosk: obey(kiosk, "keep", 1))
    staff.expect("STATUS", "OK idle")


def hold_back_in_one_room(staff):
    for name in NAMES:
        staff.expect(f"DESCRIBE {name} model0 language0 room0", "OK")
    staff.expect(f"RELEASE third /r3 {DIGEST} 2", "OK 3")
    [tester] = staff.waiting()
    others = sorted(set(NAMES) - {tester})
    fleet.for_each(others, lambda kiosk: kiosk.expect("FAILED 1", "OK"))

    with timed("holding a kiosk back and listing its neighbors"):
        fleet.for_each([tester], lambda kiosk: obey(kiosk, "keep", 1))
        staff.expect("STATUS", f"OK rolling wave=1 release=3 passed=0 waiting={KIOSKS}")
        assert staff.waiting() == sorted(NAMES)

    fleet.for_each(others[-1:], lambda kiosk: kiosk.expect("POLL", "OK revert factory"))
    fleet.for_each(others[-1:], lambda kiosk: kiosk.expect("APPLIED factory", "OK"))
    assert staff.waiting() == [tester]
    fleet.for_each([tester], lambda kiosk: obey(kiosk, "install", 3))


with running_server() as server, time_limit(server, 240), sign_in_staff() as staff:
    fill_fleet(staff)
    roll_out(staff)
    updated = fail_in_named_wave(staff)
    server.kill()

with running_server() as server:
    with time_limit(server, 120), sign_in_staff() as staff:
        revert(staff, updated)
    with time_limit(server, 120), sign_in_staff() as staff:
        hold_back_in_one_room(staff)
    server.terminate()
    assert server.wait(20) == 0
