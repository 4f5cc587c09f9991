# Notes

## Open questions about the spec
None.

## Rules that must always hold
README.md says what *in service*, *neighbors*, *steady*, *dark* and *on hold* mean.

1. Silence never counts as a successful trial, and setting the clock while the server runs never helps a kiosk pass. A wave only opens after the kiosks before it have reported healthy throughout the waiting period, apart from any that staff have marked away.
2. No kiosk is ever given a withdrawn release, however long it was gone, or one that isn't for its model, language and room.
3. Every room with several kiosks keeps at least one out of the first wave, and no wave opens with every kiosk in service of a room that has several in service.
4. No kiosk is first sent a release that's rolling out while it has neighbors in service and none of them is steady.
5. The first wave covers every affected model and language.
6. When a release starts, each kiosk named in its `first=` that's in service, and that the release is for, is in its first wave.
7. A failure stops the rollout, and every kiosk that took the release is sent back to its own last good one.
8. While the queue is on hold, no kiosk is first sent a release that's rolling out, and no release starts, opens another wave or becomes live.
9. No failure, withdrawal or revert is delayed by a hold, or refused because of the release that's queued next.
10. If the queue isn't paused, and every kiosk in service calls in often enough not to be dark, does as it's told and stays healthy, a release that has started becomes live.
11. Only staff can change the fleet or the queue, and a kiosk can only speak for itself.
12. Whatever the server has answered with OK survives a crash, with one exception. Once a withdrawal or a failure is saved, a full disk never keeps a kiosk from being told to revert, so that POLL may go unsaved. The revert stays due.

## Other rules
### First waves
- A first wave covers each model and each language, and not every pairing of the two. If none can do that and also spare a kiosk in each room, the release is refused, and staff can split it by model or language.
- The kiosk that a room keeps out of a first wave needn't be affected by the release. A room's only kiosk may be in the wave.
- Apart from the kiosks named in `first=`, a first wave prefers those that have called in the last ten minutes, and rooms where another one has too.
- A name in `first=` that was retired and added again before the release starts means the new kiosk. A kiosk that was passed over can still be picked like any other.
- A RELEASE with several faults gets the first of `bad`, `exists`, `full`, `missing`, and what planning its wave finds.
- While a first wave is open, it gains any kiosks that a change to the fleet calls for. That goes on during a hold, even if all of its kiosks have passed. If it can't stay safe, the change is refused.

### Later waves
- The rooms take turns, and each room's last untouched kiosk goes last. A later wave has twice as many kiosks as have passed, or as many as rule 3 allows if that's fewer.
- The kiosk that a later wave leaves out of a room may have passed already, or be unaffected. If it still needs the release, it goes in a wave after that. A room's only kiosk in service may join a later wave.
- Once its first wave passes, a release is only for the models and languages that were tried. A new kind of kiosk waits for the next release.

### Waiting
- A wave waits for a silent kiosk until it reports or staff act. A kiosk stays in its wave if it's marked away.
- A kiosk that rule 4 or 8 holds back stays in its wave, and its POLL is answered as if it were in none, so it still gets a revert or a live release. It gets the rolling release at its first POLL when neither rule applies. An order that has been sent is never taken back.
- WAITING and STATUS take in the neighbors of a kiosk that rule 4 holds back even if it's due a revert itself. They count each kiosk once.
- A POLL that ends a hold is answered before the queue moves on, so a kiosk that it puts in the next release's first wave is told at its next POLL.

### Trials and reverts
- A kiosk counts as updated once it has been sent an order, even if it never confirms. Its pass stands even if it goes silent or dark.
- A trial starts again if the clock shows an earlier time than at the last healthy report, or one more than a quarter of the waiting period later, however little time seems to have gone by. The machine may have been asleep.
- A kiosk's last good release is the newest that it passed itself, that hasn't been withdrawn or failed on it, and that suits its present description. It remembers 64, whatever its description was, and with none left it goes back to its factory content.
- A revert from content that has only stopped suiting the kiosk isn't given until that POLL is saved, since another DESCRIBE could call it off.
