# Notes

## Open questions about the spec
- **What if no first wave can both cover everything and spare a kiosk in each room?** A room may hold the only kiosks of two models. Neither rule gives way: the release is refused, and staff can split it by model or language.
- **Does "every affected model and language" mean every pairing of the two?** It's read as each model and each language. Covering every pairing would leave many more museums with no first wave.
- **Does a failure after the last wave recall the release everywhere?** No, only that kiosk goes back. Otherwise one broken kiosk could undo the museum's releases one after another. Staff can still withdraw a finished release.
- **How long does a wave wait for a silent kiosk?** Until it reports or staff act, since the update may be what silenced it.
- **Does the server carry the content itself?** No. A release is a location and a SHA-256 digest, and each one replaces all of a kiosk's content.

## Rules that must always hold
1. Silence never counts as a successful trial. A wave only opens after the kiosks before it have reported healthy throughout the waiting period.
2. No kiosk is ever given a withdrawn release, however long it was gone.
3. Every room with several kiosks keeps at least one out of the first wave.
4. The first wave covers every affected model and language.
5. A failure stops the rollout, and every kiosk that took the release is sent back to its own last good one.
6. Only staff can change the fleet or the queue, and a kiosk can only speak for itself.
7. Whatever the server has answered with OK survives a crash.
