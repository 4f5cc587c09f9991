# Notes

## Open questions about the spec
- **What if no first wave can both cover everything and spare a kiosk in each room?** A room may hold the only kiosks of two models. Neither rule gives way: the release is refused, and staff can split it by model or language.
- **Does "every affected model and language" mean every pairing of the two?** It's read as each model and each language. Covering every pairing would leave many more museums with no first wave.
- **Does a failure after the last wave recall the release everywhere?** No, only that kiosk goes back. Otherwise one broken kiosk could undo the museum's releases one after another. Staff can still withdraw a finished release.
- **How long does a wave wait for a silent kiosk?** Until it reports or staff act, since the update may be what silenced it.
- **Should marking a silent kiosk away let a later wave move on?** It does, with no stand-in. If it was the last one, the release goes live, and a FAILED that it sends afterward recalls nobody else. Otherwise one dead kiosk could only be got past by WITHDRAW.
- **Should a kiosk that has passed have to keep reporting until its wave ends?** It doesn't, so the next wave opens even if it has since gone dark. Otherwise kiosks that are switched off at different hours might never finish a wave.
- **May a later wave take a whole room at once?** Yes, since the spec only protects the first. With two rooms of two kiosks, the second wave can be both kiosks of one room. Sparing a kiosk in every wave would take more waves.
- **What if a room's spare fails during a first wave?** The wave goes on, so both screens are at risk until the spare has reverted. The alternative is to hold back that room's order.
- **Does a withdrawal cover another release with the same digest?** No. If a release was split by model or language, and one part fails, staff have to withdraw the others. Otherwise content that failed on one model couldn't go to any.
- **Is it enough that the search for a first wave may give up?** The release is then refused or `blocked`, and staff can split it. None of 3,300 random fleets made it give up, but a contrived one of 37 kiosks did, though it had a safe wave.
- **Should each kiosk have a quota?** It has none. On a full disk, one that keeps sending FAILED and POLL uses up the reserve, which is about 1.3 MB or 10,000 calls, and then WITHDRAW is refused. One that keeps enough connections busy shuts out new callers. A quota could turn away a real FAILED.
- **Does the server carry the content itself?** No. A release is a location and a SHA-256 digest, and each one replaces all of a kiosk's content.

## Rules that must always hold
1. Silence never counts as a successful trial. A wave only opens after the kiosks before it have reported healthy throughout the waiting period, apart from any that staff have marked away.
2. No kiosk is ever given a withdrawn release, however long it was gone.
3. Every room with several kiosks keeps at least one out of the first wave.
4. The first wave covers every affected model and language.
5. A failure stops the rollout, and every kiosk that took the release is sent back to its own last good one.
6. Only staff can change the fleet or the queue, and a kiosk can only speak for itself.
7. Whatever the server has answered with OK survives a crash.
8. No kiosk is given a release that isn't for its model, language and room.

## Other rules
- Releases roll out one at a time, in order. The next doesn't start until every kiosk in service has confirmed any revert that it's due.
- The kiosk that a room keeps out of a first wave has to be in service, but needn't be affected by the release. A room's only kiosk may be in the wave.
- A first wave prefers kiosks that have called in the last ten minutes, and rooms where another one has too. The search for it gives up after 20,000 tries, with `ERR gave_up`.
- While a first wave is open, it gains any kiosks that a change to the fleet calls for, such as a stand-in for one that's away. If it can't stay safe, the change is refused.
- A kiosk in a wave can't be described or retired until that rollout ends. It stays in the wave if it's marked away.
- In later waves the rooms take turns, and each room's last untouched kiosk goes last.
- Once its first wave passes, a release is only for the models and languages that were tried. A new kind of kiosk waits for the next release.
- A release is live when no kiosk in service is left for another wave. Kiosks that are away or new then get the newest live release that's for them when they poll.
- A kiosk counts as updated once it has been sent an order, even if it never confirms. Its pass stands even if it goes silent afterward.
- A kiosk's last good release is the newest that it passed itself, that hasn't been withdrawn or failed on it, and that suits its present description. It remembers 64, whatever its description was, and with none left it goes back to its factory content.
- When a live release fails on a kiosk, the kiosk isn't offered that one or an older one as an update until staff send BACK.
- If the clock goes back between two healthy reports, the trial starts again.
- WITHDRAW, FAILED and reverts are saved even when memory is short, or from a small reserve when the disk is full. If there isn't then the memory to plan the next release's first wave, that release is `blocked` until the server restarts, or staff next write something, with memory to spare.
