# Reviews

## 2027-01-08, of 9fbc642
**No bug found.** I read the code and its claims, and tried these on the built server:
- 3,000 random fleets of up to nine kiosks, most with `first=`, against a search of every possible first wave. Every wave and refusal was right.
- 48 random histories of 200 steps, with 315 kills and restarts. No order was for a withdrawn or unsuitable release, or got past a hold or a room's last steady kiosk. Nothing was lost, and each rollout finished once the kiosks behaved.
- Malformed options and numbers, lines of 4,096 and 4,097 bytes, a request cut short, strangers, replaced tokens, 20 copies of one RELEASE at once, and 1,400 connections that never sign in.
- A data folder that's linked, in use or replaced while in use, and a journal cut short.
- 5,000 kiosks that each have their own model, language and room, and 100,000 releases. The slowest request that I timed took 0.3 s. With memory full, FAILED, a revert, WITHDRAW and PAUSE got through.

I didn't try a full disk, a power failure or a change of the clock.

### For the owner to decide
None of these breaks a written rule, but each could hurt, and I saw each one. Unless it says otherwise, the fleet is three `touch en` kiosks: door in the lobby, and east and west in the atrium.

1. **A live release can fail everywhere and stay live.** All three passed release 1 and then sent `FAILED 1`. It stayed `live`, and a kiosk added afterwards was told to install it. If they go silent instead, STATUS is `OK idle`, even with `watch=`. AWAY on the last wave's last silent kiosk also makes a release live, and that kiosk's FAILED then recalls nobody else.
2. **An accepted AWAY can block the queue, and nothing says why.** PAUSE, queue a release with `first=west`, and send `AWAY east` and RESUME. Each gets OK, STATUS is `blocked release=1`, WAITING is empty, and later releases wait. This is the open question in NOTES.md.
3. **So can AWAY on the only kiosk of a model or language.** Add till, `wall fr` in the shop. PAUSE, queue a release with `first=till,west`, and send `AWAY till` and RESUME. Staff may expect till to be passed over and west to start, but the release is `blocked`, and a new one for the whole fleet gets `ERR no_safe_wave`.
4. **A room's spare may be dead.** East has never called, but with `first=west`, west is told to install.
5. **A release doesn't wait for staff to look.** Once the named west passed, door was told to install at once. PAUSE prevents that, but only if it's sent in time.
6. **Withdrawn content returns under another name.** Queue one digest as two releases. West fails the first, confirms its revert, and is told to install the second.
7. **A kiosk that's retired and added again misses a recall.** With release 1 live, send `RETIRE door` and `WITHDRAW 1`, and ADD door again. Its POLL gets `keep factory`, which doesn't tell it to apply anything, and its `FAILED 1` gets `ERR stale`. KIOSKS shows `factory running`. Nothing tells staff to reset a kiosk before adding it.
8. **One kiosk can shut staff out.** With `STET_MEMORY=48M`, door opened 1,228 connections and polled on each every two seconds. STAFF then got `ERR overloaded`, so nobody could send WITHDRAW.
9. **A journal that loses its last bytes loses its last write.** I killed the server after a confirmed WITHDRAW, and cut the journal one byte short of that record's end, as a bad copy might. It started with the release rolling again. Only the log says that bytes were dropped. A journal cut in half is refused with exit code 4.
10. **STATUS may not answer when memory is full.** With `STET_MEMORY=64M`, 5,000 kiosks and releases queued until one was refused, STATUS had its connection reset after a recall. The recall itself got OK.
11. **The search can give up on a fleet that has a safe wave.** A contrived fleet of 37 got `ERR gave_up`. Naming one well-chosen kiosk in `first=` got OK.

## 2027-01-08, second review, of a27a084
**Four bugs found.** Each needs a full disk, a change of the clock or the largest sizes. I read the code, and tried these on the built server, which the first review hadn't:
- A full disk, with and without a restart, a disk that fails to sync, and a clock that's set forward or back. A tracer faked those for the server alone. Bugs 1 and 2 also show on the fake disk of src/talk.tests.
- Data saved by bade64e, bc87d29 and 339af0e in the middle of a rollout or a recall. It opened unchanged, and the queue finished. Those builds refuse data that uses `first=`.
- SIGTERM amid 50 writers, 2,000 requests sent at once, a caller that never reads, and a million POLLs. No confirmed write was lost, and memory and the data folder stayed small.
- 400 fleets of 5 to 40 rooms, each built around a safe first wave. Every RELEASE got OK.
- A rollout and a recall of 5,000 kiosks whose names all have 64 characters, and a whole fleet polling with 100,000 releases saved.

I didn't try a power failure.

### Bugs, worst first
1. **On a full disk, a recall gets about half the calls that README.md promises.**
   - *Input:* add 5,000 kiosks, as `ADD kiosk-{i} touch-{i%5} l{i%7} gallery-{i/8}`, and take releases 1 and 2 live. Fill the disk, and send PAUSE and `WITHDRAW 2`. Each kiosk sends one POLL and one `APPLIED 1`.
   - *Right:* nearly all of them revert. README.md says that reverts get through until the reserve is used up, and that it's "about 1.3 MB, or some 10,000 calls".
   - *Seen:* 2,193 reverted, and 2,804 got `ERR down` for their POLL, so they stayed on the withdrawn release. `WITHDRAW 1` then got `ERR down` too. The reserve, data/state.room, still held 667,648 bytes. With three kiosks, the 4,918th POLL for a revert was refused. On the fake disk it was about the 5,070th.
2. **On a full disk, WITHDRAW is refused if the next release has a very large first wave.**
   - *Input:* add 5,000 kiosks, as `ADD k{i} m{i} en r{i}`. Queue release 1 with `rooms=r0`, and release 2 for everyone. Fill the disk, and send `WITHDRAW 1`.
   - *Right:* OK. NOTES.md says that WITHDRAW and reverts are saved from the reserve, and nothing had drawn on it.
   - *Seen:* `ERR down` on each try, and release 1 went on rolling out. After PAUSE, the same WITHDRAW got OK. If k0 is sent release 1 and fails it instead, its `APPLIED factory` gets `ERR down` on each try, and it's told to revert again. That APPLIED got OK with 4,000 kiosks.
3. **If the clock goes back during a silence, the trial can pass.**
   - *Input:* with the first review's three kiosks, queue a release with a wait of 40 and `first=west`. West polls, applies, and sends HEALTHY every 5 seconds for 35 seconds. Set the server's clock back 30 seconds. West is silent for 36 seconds, and then sends one HEALTHY.
   - *Right:* `OK trying`, as it is with the clock left alone. NOTES.md says "If the clock goes back between two healthy reports, the trial starts again", and README.md allows no gap of more than 10 seconds here.
   - *Seen:* `OK passed`. Wave 2 opened, and door was told to install.
4. **At the stated limits, a round of idle POLLs takes longer than the minute between polls.**
   - *Input:* add a kiosk in the foyer, and queue 100,000 releases with `rooms=foyer`. Add 4,999 kiosks in other rooms, and have each POLL once.
   - *Right:* seconds. README.md gives room for that many of each, and tells kiosks to poll every minute or so.
   - *Seen:* 84 s, though every reply is `OK keep factory`. With 99,990 such releases, all withdrawn, it took 127 s. In that case 500 POLLs took 0.2 s with 1,000 releases, 0.9 s with 10,000 and 11 s with 99,990, so only a very long history is hurt.

### For the owner to decide
These break no written rule, and I saw each one. They're numbered after the first review's, and use its three kiosks.

12. **A fast clock that's put right hides a dead kiosk.** With `watch=2`, west passed while the clock was an hour fast, and never called again. Once the clock was corrected, west wasn't dark, and the release went live. NOTES.md says that setting the clock back shortens a silence.
13. **A full disk looks like silent kiosks.** HEALTHY and an ordinary POLL get `ERR down`, so trials stop. STATUS still says `rolling`, and only the log names the cause. A release that starts during a recall can't be collected either.
14. **Restoring an older copy of the data loses a recall, and reuses ids.** West applied release 1, which was then withdrawn. On a copy from before that release, its POLL got `keep factory` and its `FAILED 1` got `ERR stale`. The next release, with other content, was also number 1. README.md says nothing of backups.
15. **During a first wave, the order of ADDs matters.** After `ADD till wall fr shop`, `ADD map wall de shop` got `ERR no_safe_wave`. It got OK once a `touch en` kiosk had been added to the shop. Till is by then in the wave, so a typo in its description can't be mended until the rollout ends.
