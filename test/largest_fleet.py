#!/usr/bin/env python3
# Runs the built server with the largest fleet: a whole rollout, a failed one, a kill, and the reverts.
# The failed one names as many first kiosks as fit in a request.
# Then the whole fleet shares a room, where all but the first wave fail.
import asyncio
import os
import subprocess
import time

KIOSKS = 5000
AT_ONCE = 500
MAX_LINE = 4096
STAFF_TOKEN = "0123456789abcdef"
DIGEST = "ab" * 32
PORT = int(os.environ["PORT"])


def start_server():
    server = subprocess.Popen(
        [os.environ["PROGRAM"], "--listen", f"127.0.0.1:{PORT}"],
        env={**os.environ, "STAFF_TOKENS": f"ann:{STAFF_TOKEN}"},
        stdout=subprocess.PIPE,
    )
    assert server.stdout.readline().startswith(b"listening")
    return server


class Client:
    def __init__(self, sign_in):
        self.sign_in = sign_in

    async def __aenter__(self):
        self.reader, self.writer = await asyncio.open_connection("127.0.0.1", PORT)
        await self.expect(self.sign_in, "OK")
        return self

    async def __aexit__(self, *_):
        self.writer.close()

    async def read(self):
        return (await asyncio.wait_for(self.reader.readline(), 60)).decode().strip()

    async def send(self, request):
        self.writer.write(f"{request}\n".encode())
        return await self.read()

    async def expect(self, request, expected):
        reply = await self.send(request)
        assert reply == expected, f"{request} gave {reply}"

    async def waiting(self):
        names = []
        while count := int((await self.send(f"WAITING {names[-1] if names else ''}")).split()[1]):
            names += [(await self.read()).split()[0] for _ in range(count)]
        return names


def staff():
    return Client(f"STAFF {STAFF_TOKEN}")


tokens = {}


async def for_each_kiosk(names, act):
    slots = asyncio.Semaphore(AT_ONCE)

    async def run(name):
        async with slots, Client(f"KIOSK {name} {tokens[name]}") as kiosk:
            await act(kiosk)

    await asyncio.gather(*map(run, names))


async def obey(kiosk, action, release):
    await kiosk.expect("POLL", f"OK {action} {release} /r{release} {DIGEST} 2")
    await kiosk.expect(f"APPLIED {release}", "OK")


async def pass_trial(kiosk, release):
    await obey(kiosk, "install", release)
    while (reply := await kiosk.send(f"HEALTHY {release}")) != "OK passed":
        assert reply == "OK trying", reply
        await asyncio.sleep(0.2)


async def before_the_kill():
    async with staff() as ann:
        for i in range(KIOSKS):
            reply = await ann.send(f"ADD k{i} model{i % 40} language{i % 31} room{i // 8}")
            tokens[f"k{i}"] = reply.removeprefix("OK ")
        await ann.expect("ADD extra model0 language0 room0", "ERR full")

        await ann.expect(f"RELEASE first /r1 {DIGEST} 2", "OK 1")
        sizes = []
        while wave := await ann.waiting():
            began = time.monotonic()
            await for_each_kiosk(wave, lambda kiosk: pass_trial(kiosk, 1))
            print(f"a wave of {len(wave)} took {time.monotonic() - began:.1f} s")
            sizes.append(len(wave))
        assert sizes == [40, 80, 240, 720, 2160, 1760], sizes

        request, named = f"RELEASE second /r2 {DIGEST} 2 first=k1", {"k1"}
        for name in [f"k{i}" for i in range(2, KIOSKS) if i % 8]:  # Each room keeps a spare.
            if len(f"{request},{name}") <= MAX_LINE:
                request += f",{name}"
                named.add(name)
        await ann.expect(request.replace("k9,", "k0,"), "ERR no_safe_wave")
        await ann.expect(request, "OK 2")
        wave = await ann.waiting()
        assert named <= set(wave)
        untried_models = [0, 8, 16, 24, 32]
        assert sorted(int(name[1:]) % 40 for name in set(wave) - named) == untried_models
        await for_each_kiosk(wave, lambda kiosk: obey(kiosk, "install", 2))
        await for_each_kiosk(wave[:1], lambda kiosk: kiosk.expect("FAILED 2", "OK"))
        return wave


async def after_the_kill(updated):
    async with staff() as ann:
        assert await ann.waiting() == updated
        await for_each_kiosk(updated, lambda kiosk: obey(kiosk, "revert", 1))
        await for_each_kiosk(tokens, lambda kiosk: obey(kiosk, "keep", 1))
        await ann.expect("STATUS", "OK idle")


async def in_one_room():
    async with staff() as ann:
        for name in tokens:
            await ann.expect(f"DESCRIBE {name} model0 language0 room0", "OK")
        await ann.expect(f"RELEASE third /r3 {DIGEST} 2", "OK 3")
        [tester] = await ann.waiting()
        others = sorted(tokens.keys() - {tester})
        await for_each_kiosk(others, lambda kiosk: kiosk.expect("FAILED 1", "OK"))

        began = time.monotonic()
        await for_each_kiosk([tester], lambda kiosk: obey(kiosk, "keep", 1))
        await ann.expect("STATUS", f"OK rolling wave=1 release=3 passed=0 waiting={KIOSKS}")
        assert await ann.waiting() == sorted(tokens)
        print(f"holding a kiosk back and listing its neighbors took {time.monotonic() - began:.1f} s")

        await for_each_kiosk(others[-1:], lambda kiosk: kiosk.expect("POLL", "OK revert factory"))
        await for_each_kiosk(others[-1:], lambda kiosk: kiosk.expect("APPLIED factory", "OK"))
        assert await ann.waiting() == [tester]
        await for_each_kiosk([tester], lambda kiosk: obey(kiosk, "install", 3))


server = start_server()
try:
    updated = asyncio.run(asyncio.wait_for(before_the_kill(), 240))
    server.kill()
    server.wait()
    server = start_server()
    asyncio.run(asyncio.wait_for(after_the_kill(updated), 120))
    asyncio.run(asyncio.wait_for(in_one_room(), 120))
    server.terminate()
    assert server.wait(20) == 0
finally:
    server.kill()
