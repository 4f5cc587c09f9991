# Kiosk Update Waves
A museum can't afford to have one bad update blank every screen in a gallery. This server sends each update to a few kiosks first, and to more only once those have stayed healthy for a while. If the update fails on the way, every kiosk that took it is sent back to content that worked.

Staff and kiosks talk to the server in lines of text over TCP. The server doesn't carry the content. An update, which is called a *release*, is a location and a SHA-256 digest, and it replaces all of a kiosk's content.

## Taking a release live
Paste this into bash in the project's folder. It builds and starts the server, adds two kiosks, queues a release, and then plays each kiosk's part. After the build it takes about 20 seconds.

```bash
stet build
TOKEN=$(od -An -N16 -tx1 /dev/urandom | tr -d ' \n')
echo "Ann's token is $TOKEN"
STAFF_TOKENS=ann:$TOKEN tmp/main --listen 127.0.0.1:7400 --data "$(mktemp -d)" 2>waves.log &
SERVER=$!
sleep 2

# Sends a request on a connection, and prints it with its reply.
send() { echo "$2" >&"$1"; read -r -u "$1" reply; echo "$2 -> $reply"; }

# Ann adds two kiosks, and queues a release with a waiting period of eight seconds.
DIGEST=$(echo "the spring exhibition" | sha256sum | cut -c1-64)
exec {staff}<>/dev/tcp/127.0.0.1/7400
send $staff "STAFF $TOKEN"
send $staff "ADD east touch en atrium"; EAST=${reply#OK }
send $staff "ADD west touch en atrium"; WEST=${reply#OK }
send $staff "RELEASE spring /spring.zip $DIGEST 8"

# East is the first wave, and west is the second.
for sign_in in "KIOSK east $EAST" "KIOSK west $WEST"; do
  send $staff STATUS
  exec {kiosk}<>/dev/tcp/127.0.0.1/7400
  send $kiosk "$sign_in"
  send $kiosk POLL
  send $kiosk "APPLIED 1"
  while send $kiosk "HEALTHY 1"; [ "$reply" = "OK trying" ]; do sleep 1; done
done

send $staff RELEASES; head -n 1 <&$staff
kill $SERVER
```

Each kiosk is told `OK install 1 …`, and its reports get `OK trying` until one gets `OK passed`. The last line shows that the release is live:

    1 spring /spring.zip … 8 live models=touch languages=en

## Running the server
`stet build` writes the server to tmp/main. It has three settings:
- `--listen` is the address where staff and kiosks connect. The protocol isn't encrypted, so keep it on a private network or in a tunnel.
- `--data` is the folder that holds the fleet and the queue, which is `data` by default.
- `STAFF_TOKENS` lists the staff, as in `ann:TOKEN,bob:TOKEN`. Make each token from 16 random bytes, as the example does.

| Exit code | What it means |
|-|-|
| 0 | It shut down cleanly, after SIGTERM or SIGINT. |
| 1 | It failed in a way that isn't listed here, as when its address is taken. |
| 2 | A setting is missing or bad, or this build can't keep the data. |
| 3 | Another server has the data open, or the data's last backup is newer than it. |
| 4 | The data is damaged. |
| 101 | It panicked outside any request. |
| 102 | It ran out of memory. |
| 143 | A shutdown interrupted a write. |

Read "Limits" below before you rely on the server, and before you restore a copy of its data.

## How a release spreads
Staff describe each kiosk's model, language and room. A kiosk is *in service* unless they have marked it away, and its *neighbors* are the others in its room.

A release starts with a small first wave that covers every affected model and language, and leaves a kiosk out in each room that has several. Staff can name kiosks to be in it. Each kiosk in a wave has a *trial*, which it passes by reporting healthy throughout the release's waiting period. When they have all passed, a wider wave opens, which also leaves a kiosk out in each room that has several in service. When no kiosk in service is left for another wave, the release is *live*. A kiosk that's away or new gets the newest live release that's for it when it polls.

If a kiosk fails while the release is rolling out, the release is withdrawn, and each kiosk that took it is told to *revert* to its own last good release. Releases roll out one at a time, in order, and the next doesn't start until every kiosk in service has confirmed any revert that it's due.

Two things can make a kiosk wait although it's in a wave:
- **Its room may need it.** It isn't sent the release while it has neighbors in service and none of those is *steady*. A kiosk is steady unless its stage is `failed`, `recalled` or `reverting`, or it has been sent the release that's rolling out and hasn't passed it.
- **The queue may be *on hold*.** That's while staff have paused it, or a kiosk that was sent a watched release has gone dark (see "Watching a release"). Then no kiosk is first sent the release that's rolling out, and no release starts, opens another wave or becomes live. Orders that were sent stand, and trials, failures, withdrawals, reverts and live releases go on.

## The protocol
A request is one line of up to 4,096 bytes, and the first has to sign in. The reply is `OK …` or `ERR word`, and src/rejection.stet explains the words. A rejected request changes nothing. After `ERR down` or no reply, a write may or may not have been saved, so connect and send it again: a repeated ADD or RELEASE gets `ERR exists`, and TOKEN replaces a token that was lost. A connection is closed after five idle minutes, or five idle seconds if the server is full and a new caller needs its place.

Names have 1 to 64 of `a-z 0-9 - _ .`.

### Staff
| Request | What it does |
|-|-|
| `STAFF token` | Signs in. |
| `ADD kiosk model language room` | Adds a kiosk, and replies with its token. It's taken to be on its factory content, even if it was retired while running a release. |
| `DESCRIBE kiosk model language room` | Changes its description. |
| `TOKEN kiosk` | Replaces its token, and replies with the new one. |
| `AWAY kiosk`, `BACK kiosk` | Takes it out of service, so that no wave picks it or waits for it, or puts it back. |
| `RETIRE kiosk` | Removes it. |
| `RELEASE name location sha256 wait` | Queues a release, and replies with its id. `wait` is the waiting period in seconds, up to 30 days. To narrow who it affects, add any of `models=a,b`, `languages=…` and `rooms=…`. To say which kiosks get it first, add `first=a,b`. To hold it when a kiosk goes dark, add `watch=seconds`, also up to 30 days. |
| `WITHDRAW id` | Withdraws a release for good, whether it's queued, rolling out or live. |
| `PAUSE`, `RESUME` | Puts the whole queue on hold, or ends that. A pause lasts through restarts and withdrawals. |
| `STATUS` | Replies `idle`, `rolling wave=… release=… passed=… waiting=…`, `reverting waiting=…`, or `blocked release=…` if no safe first wave could be planned for the next release, or there was no room to start it. If any kiosks are dark, `dark=…` follows `waiting=…`. During a pause every reply ends with `paused`, and the next release is `queued release=…` and never `blocked`. |
| `KIOSKS [after]`, `WAITING [after]` | Lists all the kiosks, or those that the queue is waiting for, including the dark ones, as `kiosk model language room content stage good=… seen=… [away]`. |
| `RELEASES [after]` | Lists the releases, as `id name location sha256 wait status`, who each is for, and any `first=…` and `watch=…`. |

A listing is `OK n` and then n lines, at most 100. For the next page, pass the first word of the last line. A kiosk's stage is `installing`, `trying`, `running`, `failed`, `recalled` (it hasn't yet collected its revert) or `reverting`.

If a wave is stuck, WAITING shows the silent kiosks. Go and look at them, and then send WITHDRAW if the update is to blame, or AWAY if it isn't.

If a kiosk in service is held back for want of a steady neighbor, WAITING also lists its neighbors in service, and STATUS counts them. Get one of them working, or take them out of service. A first wave's last spare can't be marked AWAY, but it can be retired if that leaves the room one kiosk.

### Naming the first kiosks
A kiosk can report healthy while it shows the wrong captions. To see a release for yourself before it spreads, name some kiosks that you can get to:

    RELEASE spring /spring.zip … 600 first=door,west

They're in its first wave, even if they haven't called lately, and the server adds others for any models and languages that they leave untried. From then on they're like any other kiosk. The next wave opens as soon as the first has passed, so if you need longer to look, send PAUSE once they have the release.

- Each name has to be in the fleet, or the reply is `ERR missing`. One that's given twice counts once.
- A named kiosk is passed over if, when the release starts, it's away, retired or not one that the release is for. Its name gives it no place later.
- **Don't name a whole room.** One with several kiosks still has to keep one in service out of the first wave. If your names don't allow that, the reply is `ERR no_safe_wave`. If that only comes about while the release is queued, it's `blocked` when its turn comes, and later releases wait behind it. Give the room a spare, or WITHDRAW the release.
- The list never changes. To name other kiosks, WITHDRAW the release and queue it under a new name.

### Watching a release
A kiosk that an update kills can't send FAILED. So while a release with `watch=` is rolling out, a kiosk is *dark* if it's in service, has been sent that release, and hasn't had a call answered with OK for more than `watch` seconds. That includes one that has passed. Signing in isn't a call. A release's `watch` can't be changed later.

**To choose `watch`,** start from the longest that a working kiosk goes without calling, including while it downloads, applies and reboots, and add a margin for a few missed calls. Keep it well under the waiting period, so that a kiosk that dies just after passing is dark before the next wave can pass. For kiosks that poll every minute and a waiting period of an hour, try `watch=300`. One that's too short only holds the queue until the kiosks call. One that's too long lets a deadly release spread.

Darkness takes `watch` seconds to show, so the next wave may have been sent the release by then, and nobody is watched once the release is live. Time while the server is down or can't save calls counts as silence, and so does a night with the kiosks switched off.

**If a kiosk is dark,** STATUS counts it and WAITING lists it, with when it was last `seen`. Go and look at it:
- If the update is to blame, send WITHDRAW. The next release then waits until the kiosk confirms its revert or is marked AWAY.
- If it's something else, such as a pulled plug, get the kiosk calling again, or mark it AWAY. The queue moves on by itself once none is dark, and that may make the release live, so send PAUSE first if you aren't sure yet.

RESUME doesn't clear darkness, and a kiosk that's still silent is dark again after BACK. While a first wave is open, AWAY brings in a stand-in, and is refused if there's no safe one.

### Kiosks
`content` is a release's id, or `factory` for what the kiosk came with.

| Request | What it does |
|-|-|
| `KIOSK kiosk token` | Signs in. |
| `POLL` | Replies `install`, `revert` or `keep`, and then `factory` or `id location sha256 wait`. |
| `APPLIED content` | Confirms that it's running. Any trial of it starts over. |
| `HEALTHY content` | Replies `trying` or `passed`. To pass, keep this up for `wait` seconds, with no gap of more than a quarter of that. |
| `FAILED content` | Says that it couldn't be applied, or has stopped working. POLL next. |

**Every reply to POLL names what the kiosk should be running.** For `install` or `revert`, fetch that content, check its digest, apply it and send APPLIED. If `keep` names other content, or another digest, than the kiosk is running, it also applies what's named and sends APPLIED. That includes `keep factory`.

Poll every minute or so, even after passing a trial, and after `ERR stale`.

## Limits
### Copies of the data
**An older or cut copy of the data folder can lose a recall, and reuse ids.**
- On an older copy, a release that was withdrawn since may be rolling out or live again. If the copy is from before a release was queued, a kiosk's FAILED for it gets `ERR stale`, and its id goes to a new release with other content.
- If a copy has lost its last bytes, the server starts without the last write, even a confirmed WITHDRAW, and only the log says that bytes were dropped. One that was cut in half was refused with exit code 4.

After you restore a copy, read RELEASES and send any lost WITHDRAW again, before you let the kiosks connect.

### When the disk is full
**A full disk looks like silent kiosks.** Most writes get `ERR down`, including HEALTHY and an ordinary POLL, so trials stop and no release can be collected. STATUS still says `rolling`, and only the server's log names the cause. Check the disk before you mark kiosks AWAY.

WITHDRAW, PAUSE, FAILED and a revert's POLL and APPLIED are saved from a small reserve. In a recall of 5,000 kiosks, that was measured to hold **about 4,400 calls** with names like `kiosk-123` and `gallery-45`, and about 1,700 if every name has 64 characters. It holds fewer once kiosks have passed many releases.

**After that, WITHDRAW, PAUSE and FAILED may be refused too,** so send the first two early. A kiosk whose content is on record as withdrawn or failed is still told to revert at every POLL. That POLL isn't saved, so its stage and `seen` don't change, and its APPLIED gets `ERR down`. Once there's room, that APPLIED gets `ERR stale` until it has polled again.

The reserve is never spent on starting a release, so after a recall the next one is `blocked`. Once there's room, send RESUME or any other staff write, or restart the server. RESUME can't use the reserve either, and a pause stands if it's refused.

Free some space before you restart the server. If it starts on a full disk it still gives reverts, but may save nothing, since it needs room for a copy of its data.

### When memory or connections run short
WITHDRAW, PAUSE, FAILED and reverts are saved even when memory is too short for other writes. STATUS may then have its connection reset, so go by the reply to the write itself. If there isn't the memory to start the next release, it's `blocked` as it is on a full disk.

Kiosks have no quota, since one could turn away a real FAILED. So one faulty kiosk can use up the disk's reserve, or keep every connection busy. With no connection free, staff get `ERR overloaded` and can't send WITHDRAW.

### Setting the clock
A trial goes by the time that really passes. Setting the server's clock while it runs may start a trial again, and never brings a pass nearer. **Across a restart the server can only go by its clock.** If that's set between a kiosk's last report before the restart and its first one after, it can hide a silence, or add up to a quarter of the waiting period.

Darkness goes by the server's clock, so setting that back shortens a silence. Putting a fast clock right can hide a dead kiosk for long enough that the release becomes live.

### What waves don't catch
- **A live release stays live, even if it fails everywhere.** Only the kiosk that sends FAILED goes back, and new kiosks are still told to install it. If kiosks go silent instead, STATUS says `idle`, even with `watch=`. Staff have to WITHDRAW it.
- **AWAY can make a release live.** A later wave moves on with no stand-in for a silent kiosk that's marked away. If that was the last wave, the kiosk's FAILED then recalls nobody else.
- **A room's spare may be dead.** A kiosk counts as a spare and as steady even if it has never called. KIOSKS shows when each was last `seen`.
- **Withdrawn content can return under another name.** A withdrawal doesn't cover another release with the same digest, so if one part of a split release fails, withdraw the others.

### When there's no first wave
- **AWAY can block a queued release, and nothing says why.** STATUS says `blocked`, WAITING is empty, and later releases wait. Look in KIOSKS for one that's away and is its room's only spare, or the only kiosk of an affected model or language.
- **While a first wave is open, the order of ADDs matters.** A kiosk of a new model or language joins the wave, and gets `ERR no_safe_wave` if that leaves its room no spare, so add the spare first. No kiosk in a wave can be described or retired until the rollout ends, even to mend a typo.
- **The search for a first wave gives up after 20,000 tries,** even if there is a safe one. The release gets `ERR gave_up`, or is `blocked` if it was already queued. That took a contrived fleet, and naming one well-chosen kiosk in `first=` got past it.

### Sizes
There's room for 5,000 kiosks and 100,000 releases. A POLL skips the releases that aren't on offer to its kiosk without reading them. The exception is a live one that's newer than the kiosk's content, and only leaves it out by a list of four or more names, so tens of thousands of those would slow it.

## What's proved, checked and tested
A promise that's *proved* holds for every request and every fleet. One that's *checked* is enforced by the server as it runs, and a change that breaks it isn't saved. One that's *only tested* has held in the cases that the tests try. The sections after the table give the exact terms.

| Promise | How it's assured | The part that's only tested |
|-|-|-|
| Silence never passes a trial, unless the clock is set across a restart. | Proved | That a trial goes on through a restart. |
| No kiosk is given a withdrawn release, or one that isn't for it. | Proved | |
| A first wave covers every affected model and language, and no wave opens with a whole shared room. | Checked | That a safe first wave is found when there is one. |
| A release only spreads once its waves have passed. | Checked | |
| A later wave has at most twice as many kiosks as have passed. | Proved | Counting the passes, that no other kiosk joins the wave, and that it's as large as it may be. |
| A release that's rolling out isn't first sent to a kiosk that its room needs. | Proved | |
| A failure stops a rollout. | Proved | That a kiosk's other valid reports are accepted, including FAILED for a live release. |
| A recalled kiosk is sent back to its own last good release. | Proved | That its record of passes is in order, and drops its oldest when it's full. |
| A kiosk is sent the newest release that it may run, unless it has to revert or wait. | Proved | That after a live release fails on it, it skips just that one and older ones. |
| No rollout spreads during a pause, or while a kiosk is dark. | Proved | Which calls count as hearing from a kiosk. |
| The kiosks that staff name are in the first wave. | Proved | That a name gives no place later, and that others are only added for what the named ones leave untried. |
| Only staff give commands, and a kiosk only speaks for itself. | Proved | Hashing the tokens, that TOKEN stops the old one from working, and that no reply to a caller who has signed in depends on another's token. |
| A change that asks for the disk's reserve opens no wave. | Proved | That RETIRE, which gets the reserve without asking, opens none with it either. |
| A recall gets through when room is short. | Only tested | All of it. |
| A confirmed write survives a crash or a power failure. | Only tested | All of it. |
| The queue keeps moving. | Only tested | All of it. |

These caveats apply to every row:
- The proofs are about a request once it has been parsed, and what it does to the server's records. They leave out requests that panic, and take the store's tables on trust.
- It's only tested that kiosks and releases are saved as staff typed them, that a change reaches the disk, and that POLL's reply gives the order that was worked out, with the right location and digest.
- It's only tested that the checks run whenever they should.

### Proved
- No order names a withdrawn release, and no request can undo a withdrawal.
- A kiosk is only given a release that's for its model, language and room. While that release is rolling out, the kiosk also has to be in one of its waves.
- No request first sends a kiosk a release that's rolling out while it has neighbors in service and none of them is steady.
- Only PAUSE and RESUME begin and end a pause. During one, no kiosk is first sent a release that's rolling out, and no release starts, opens another wave or becomes live.
- While a kiosk is dark for a release, that release isn't sent to another kiosk, and doesn't open another wave or become live.
- Unless a kiosk is due a revert, its order is never for older content than it was last sent. If it may run newer releases, its order is to install the newest that neither its neighbors nor a hold keep from it. The exception is a kiosk on which a live release has failed, which skips that one and older ones until BACK.
- WITHDRAW withdraws any release, and a kiosk's FAILED withdraws the one it was given if that's rolling out. A hold stops neither of them, nor a revert.
- A kiosk's order is a revert just when its content has failed, been withdrawn or stopped suiting it, or it hasn't confirmed its last revert. Only its own APPLIED confirms one.
- A revert is to the last release on the kiosk's record of passes that it may still run. Until that record holds 64, a release only leaves it by being withdrawn or failing on that kiosk.
- The revert that's given without being saved is to that same release. There's one just when the kiosk's content is on record as withdrawn or failed, or it has a revert to confirm.
- A kiosk only passes a release by its own HEALTHY reports for that release. The ones accepted since its last APPLIED must span the whole waiting period, with no gap of more than a quarter of it. That's by the machine's steady clock, which can't be set, except that a gap with a restart in it goes by the ordinary one. No other request, from anyone, counts toward a pass.
- When a release starts, each kiosk on its `first=` list that's in service, and that the release is for, is in its first wave.
- The plan for a later wave has at most twice as many kiosks as have passed.
- A WITHDRAW, PAUSE or kiosk's call that asks for the disk's reserve never moves the queue on in the same change.
- No staff request runs until the server library has accepted a staff token on that connection. Each call of a kiosk's is checked against the saved hash of its token, and a refusal says only that they don't match, though how long it takes isn't covered.
- A kiosk's call can't add, remove, describe or report for any other kiosk, change its own description, or queue a release. It can only withdraw the release that it was given, by FAILED, and not once that's live.

### Checked at run time
It's proved that a wave that passes the first two checks spares its rooms as they say.
- When a first wave opens, and after each change to the fleet while it's open, its kiosks in service cover every affected model and language, and each shared room that it touches has a kiosk in service outside it.
- When any wave opens, each room with several kiosks in service has one in service that's in no wave or has passed.
- A kiosk only joins a wave of a release that's for it, and stays there, with the same description, until the rollout ends.
- A release only opens another wave or becomes live once each kiosk in its waves has passed or been marked away. It leaves its first wave only when every affected model and language has passed, and no failure of it can be saved while it goes on rolling out.
- Releases roll out one at a time, in order, so none starts while a kiosk is dark. Their content, waiting period, watch and `first=` list never change, and who they're for can only shrink.

### Only tested
Besides the table's last column, these are only tested:
- Requests are parsed, and replies are worded, as this page says. WAITING lists the right kiosks, and STATUS counts them.
- The queue keeps moving. The request that ends a hold moves it on, and a release that has started becomes live if there's no pause and every kiosk in service behaves and isn't dark.
- Confirmed writes survive crashes and power failures.
- WITHDRAW, PAUSE, FAILED and reverts are saved when room is short, whatever is queued next. They can't be if the disk refuses every write, if its reserve is used up, or if every connection is busy.
- POLL falls back on an unsaved revert when the disk can take nothing more.

### Running the proofs and tests
Run `stet prove`, and then `stet test --scripts`.
- src/histories.tests compares random histories with a separate record of the rules. src/main.tests simulates races, power failures and a clock that's set, and src/saving.tests fills a fake disk.
- The scripts run the built server. test/largest_fleet.py takes 5,000 kiosks through a rollout, and test/longest_history.py times their POLLs with 100,000 releases. test/short_of_room.py fills the server's memory, test/many_connections.py takes all of its connections and leaves them idle, and test/exit_codes.py tries codes 2 and 3.
- slow/dark_fleet.py, which is run by hand, has 5,000 kiosks go dark.

## The code, in src/
- **main**, **talk**, **sessions**, **tokens** and **protocol** take connections, sign callers in and parse their lines. **names** limits what's in a line, and **rejection** lists the reasons for refusing one.
- **saving** decides how each request is saved, and **turns** keeps a recall from being saved along with a change that may not fit.
- **commands**, **fleet** and **queries** serve staff, and **waiting** says who the queue is waiting for.
- **calls** serves kiosks, and **trial** judges their healthy reports. **orders** decides what each should run, finding releases by their **tags**. **neighbors** says when one has to wait for its room's sake, and **holds** when the whole queue has to.
- **rollout** moves the queue along, with waves from **first_wave**, **wave_search** and **later_waves**.
- **state** holds the saved **kiosks** and **releases**, and **safety** and **saved_waves** have the rules for every change.
- **effects** and **evidence** are only for proofs: what each request may change, and what it takes to pass a trial.
