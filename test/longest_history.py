#!/usr/bin/env python3
# Gives the built server the most releases and kiosks. A round of idle POLLs has to take well under
# the minute between them, whether those releases are queued or withdrawn.
import asyncio
import os
import subprocess
import time

RELEASES = 100_000
KIOSKS = 5000
AT_ONCE = 100
MAX_SECONDS = 20
STAFF_TOKEN = "0123456789abcdef"
DIGEST = "ab" * 32
PORT = int(os.environ["PORT"])


# Sends the requests on one connection, and returns their replies.
async def send(sign_in, requests):
    reader, writer = await asyncio.open_connection("127.0.0.1", PORT)
    replies = []
    for request in [sign_in, *requests]:
        writer.write(f"{request}\n".encode())
        replies.append((await reader.readline()).decode().strip())
        assert replies[-1].startswith("OK"), f"{request} gave {replies[-1]}"
    writer.close()
    return replies[1:]


async def staff(requests):
    return await send(f"STAFF {STAFF_TOKEN}", requests)


async def in_batches(items, act):
    await asyncio.gather(*(act(items[i::AT_ONCE]) for i in range(AT_ONCE)))


sign_ins = []


async def add(names):
    replies = await staff([f"ADD {name} touch en room-{name}" for name in names])
    sign_ins.extend(f"KIOSK {name} {reply.removeprefix('OK ')}" for name, reply in zip(names, replies))


async def poll(batch):
    for sign_in in batch:
        assert await send(sign_in, ["POLL"]) == ["OK keep factory"]


async def time_round(status):
    began = time.monotonic()
    await in_batches(sign_ins, poll)
    seconds = time.monotonic() - began
    print(f"with the releases {status}, a round took {seconds:.1f} s")
    assert seconds < MAX_SECONDS


async def run():
    ids = range(1, RELEASES + 1)
    await staff(["ADD foyer touch en foyer"])
    await in_batches([f"RELEASE r{i} /r{i} {DIGEST} 40 rooms=foyer" for i in ids], staff)
    await in_batches([f"k{i}" for i in range(1, KIOSKS)], add)
    await time_round("queued")

    # The oldest goes last, so that no other has to start.
    await in_batches([f"WITHDRAW {i}" for i in ids[1:]], staff)
    await staff(["WITHDRAW 1"])
    await time_round("withdrawn")


server = subprocess.Popen(
    [os.environ["PROGRAM"], "--listen", f"127.0.0.1:{PORT}"],
    env={**os.environ, "STAFF_TOKENS": f"ann:{STAFF_TOKEN}"},
    stdout=subprocess.PIPE,
    stderr=subprocess.DEVNULL,  # It logs each release.
)
try:
    assert server.stdout.readline().startswith(b"listening")
    asyncio.run(asyncio.wait_for(run(), 400))
finally:
    server.kill()
