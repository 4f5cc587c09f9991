# Notes

## Open questions about the spec
None.

## Rules that must always hold
1. Silence never counts as a successful trial. A wave only opens after the kiosks before it have reported healthy throughout the waiting period, apart from any that staff have marked away.
2. No kiosk is ever given a withdrawn release, however long it was gone.
3. Every room with several kiosks keeps at least one out of the first wave.
4. The first wave covers every affected model and language.
5. A failure stops the rollout, and every kiosk that took the release is sent back to its own last good one.
6. Only staff can change the fleet or the queue, and a kiosk can only speak for itself.
7. Whatever the server has answered with OK survives a crash. A POLL that's told to revert may go unsaved if the disk has no room, but the revert stays due.
8. No kiosk is given a release that isn't for its model, language and room.
9. No wave opens with every kiosk in service of a room that has several in service.
10. No kiosk is first sent a release that's rolling out while it has neighbors in service and none of them is steady.
11. If the queue isn't paused, and every kiosk in service calls in often enough not to be dark, does as it's told and stays healthy, a release that has started becomes live.
12. While the queue is on hold, no kiosk is first sent a release that's rolling out, and no release starts, opens another wave or becomes live.
13. A hold never delays a failure, a withdrawal or a revert.
14. When a release starts, each kiosk named in its `first=` that's in service, and that the release is for, is in its first wave.
15. Setting the clock while the server runs never helps a kiosk pass a trial.
16. Once a withdrawal or a failure is saved, a full disk never keeps a kiosk from being told to revert.
17. No WITHDRAW, FAILED or revert is refused because of the release that's queued next.

A kiosk's *neighbors* are the others in its room. It's *steady* unless its stage is `failed`, `recalled` or `reverting`, or it has been sent the release that's rolling out and hasn't passed it.

While a release with `watch=` is rolling out, a kiosk is *dark* if it's in service, has been sent that release, and was last heard from more than `watch` seconds ago, even if it has passed. The queue is *on hold* while it's paused or any kiosk is dark.

## Other rules
- The server doesn't carry content. A release is a location and a SHA-256 digest, and each one replaces all of a kiosk's content.
- Releases roll out one at a time, in order. The next doesn't start until every kiosk in service has confirmed any revert that it's due, and the queue isn't paused.
- A first wave covers each model and each language, and not every pairing of the two. If none can do that and also spare a kiosk in each room, the release is refused, and staff can split it by model or language.
- The kiosk that a room keeps out of a first wave has to be in service, but needn't be affected by the release. A room's only kiosk may be in the wave.
- Apart from the kiosks named in `first=`, a first wave prefers those that have called in the last ten minutes, and rooms where another one has too. The search for it gives up after 20,000 tries, even if there is a safe wave. The release then gets `ERR gave_up`, or is `blocked` if it was already queued.
- `first=` goes by the fleet as it is when the release starts, so a name that was retired and added again before then means the new kiosk. A kiosk that was passed over can still be picked like any other, as a stand-in or for a later wave.
- No kiosk named in `first=` is left out to make a first wave safe. If the names leave no safe wave, RELEASE gets `ERR no_safe_wave`, and a release that's already queued is `blocked`.
- A RELEASE with several faults gets the first of `bad`, `exists`, `full`, `missing`, and what planning its wave finds.
- While a first wave is open, it gains any kiosks that a change to the fleet calls for, such as a stand-in for one that's away. That goes on during a hold, even if all of its kiosks have passed. If it can't stay safe, the change is refused.
- A kiosk in a wave can't be described or retired until that rollout ends. It stays in the wave if it's marked away.
- In later waves the rooms take turns, and each room's last untouched kiosk goes last. A later wave has twice as many kiosks as have passed, or as many as rule 9 allows if that's fewer.
- The kiosk that a later wave leaves out of a room may have passed already, or be unaffected. If it still needs the release, it goes in a wave after that. A room's only kiosk in service may join a later wave.
- A kiosk that rule 10 or 12 holds back stays in its wave, and its POLL is answered as if it were in none, so it still gets a revert or a live release. It gets the rolling release at its first POLL when neither rule applies. An order that has been sent is never taken back.
- While rule 10 holds back a kiosk in service, even one that's due a revert itself, WAITING and STATUS's `waiting=` also take in its neighbors in service, once each.
- A wave waits for a silent kiosk until it reports or staff act. Marking it away lets a later wave move on with no stand-in, even if that makes the release live.
- Once its first wave passes, a release is only for the models and languages that were tried. A new kind of kiosk waits for the next release.
- A release is live when no kiosk in service is left for another wave, and the queue isn't on hold. Kiosks that are away or new then get the newest live release that's for them when they poll.
- A kiosk counts as updated once it has been sent an order, even if it never confirms. Its pass stands even if it goes silent or dark.
- A kiosk's last good release is the newest that it passed itself, that hasn't been withdrawn or failed on it, and that suits its present description. It remembers 64, whatever its description was, and with none left it goes back to its factory content.
- When a live release fails on a kiosk, only that kiosk goes back, and it isn't offered that one or an older one as an update until staff send BACK.
- A withdrawal doesn't cover another release with the same digest. If one part of a split release fails, staff have to withdraw the others.
- A trial also starts again if the clock shows an earlier time than at the last healthy report, or one more than a quarter of the waiting period later, however little time seems to have gone by. The machine may have been asleep.
- A kiosk is only heard from by a call that gets OK and is saved, and not by signing in. Time while the server is down counts as silence. Darkness goes by the server's clock, so setting that back shortens a silence.
- BACK doesn't count as hearing from a kiosk, so one that's still silent is dark again at once.
- The request that ends a hold also moves the queue on. If that's a POLL, it's answered first, so a kiosk that it puts in the next release's first wave is told at its next POLL.
- WITHDRAW, PAUSE, FAILED and reverts are saved even when memory is short, or from a small reserve when the disk is full. No wave draws on that reserve, however small. If there isn't the memory or the disk space to start the next release, it's `blocked` until the server restarts, or staff next write something, with room to spare. RESUME gets no such help, and the pause stands if it's refused.
- A revert from content that has only stopped suiting the kiosk isn't given until that POLL is saved, since another DESCRIBE could call it off.
- Kiosks have no quota, since one could turn away a real FAILED. README.md gives the limit that comes with that.
