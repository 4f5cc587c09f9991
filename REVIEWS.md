# Reviews

## 2027-01-08, of 9fbc642
**No bug found.** I read the code and its claims, and tried these on the built server:
- 3,000 random fleets of up to nine kiosks, most with `first=`, against a search of every possible first wave. Every wave and refusal was right.
- 48 random histories of 200 steps, with 315 kills and restarts. No order was for a withdrawn or unsuitable release, or got past a hold or a room's last steady kiosk. Nothing was lost, and each rollout finished once the kiosks behaved.
- Malformed options and numbers, lines of 4,096 and 4,097 bytes, a request cut short, strangers, replaced tokens, 20 copies of one RELEASE at once, and 1,400 connections that never sign in.
- A data folder that's linked, in use or replaced while in use, and a journal cut short.
- 5,000 kiosks that each have their own model, language and room, and 100,000 releases. The slowest request that I timed took 0.3 s. With memory full, FAILED, a revert, WITHDRAW and PAUSE got through.

I didn't try a full disk, a power failure or a change of the clock.

### For the owner to decide
None of these breaks a written rule, but each could hurt, and I saw each one. Unless it says otherwise, the fleet is three `touch en` kiosks: door in the lobby, and east and west in the atrium.

1. **A live release can fail everywhere and stay live.** All three passed release 1 and then sent `FAILED 1`. It stayed `live`, and a kiosk added afterwards was told to install it. If they go silent instead, STATUS is `OK idle`, even with `watch=`. AWAY on the last wave's last silent kiosk also makes a release live, and that kiosk's FAILED then recalls nobody else.
2. **An accepted AWAY can block the queue, and nothing says why.** PAUSE, queue a release with `first=west`, and send `AWAY east` and RESUME. Each gets OK, STATUS is `blocked release=1`, WAITING is empty, and later releases wait. This is the open question in NOTES.md.
3. **So can AWAY on the only kiosk of a model or language.** Add till, `wall fr` in the shop. PAUSE, queue a release with `first=till,west`, and send `AWAY till` and RESUME. Staff may expect till to be passed over and west to start, but the release is `blocked`, and a new one for the whole fleet gets `ERR no_safe_wave`.
4. **A room's spare may be dead.** East has never called, but with `first=west`, west is told to install.
5. **A release doesn't wait for staff to look.** Once the named west passed, door was told to install at once. PAUSE prevents that, but only if it's sent in time.
6. **Withdrawn content returns under another name.** Queue one digest as two releases. West fails the first, confirms its revert, and is told to install the second.
7. **A kiosk that's retired and added again misses a recall.** With release 1 live, send `RETIRE door` and `WITHDRAW 1`, and ADD door again. Its POLL gets `keep factory`, which doesn't tell it to apply anything, and its `FAILED 1` gets `ERR stale`. KIOSKS shows `factory running`. Nothing tells staff to reset a kiosk before adding it.
8. **One kiosk can shut staff out.** With `STET_MEMORY=48M`, door opened 1,228 connections and polled on each every two seconds. STAFF then got `ERR overloaded`, so nobody could send WITHDRAW.
9. **A journal that loses its last bytes loses its last write.** I killed the server after a confirmed WITHDRAW, and cut the journal one byte short of that record's end, as a bad copy might. It started with the release rolling again. Only the log says that bytes were dropped. A journal cut in half is refused with exit code 4.
10. **STATUS may not answer when memory is full.** With `STET_MEMORY=64M`, 5,000 kiosks and releases queued until one was refused, STATUS had its connection reset after a recall. The recall itself got OK.
11. **The search can give up on a fleet that has a safe wave.** A contrived fleet of 37 got `ERR gave_up`. Naming one well-chosen kiosk in `first=` got OK.
