# Kiosk Update Waves
A TCP queue that releases content updates to museum kiosks in widening waves.

Staff describe each kiosk and queue releases. A release starts with a small first wave that covers every affected model and language, and leaves a kiosk out in each room that has several. When every kiosk in a wave has stayed healthy for the waiting period, a wider one opens. If one fails, the release is withdrawn, and each kiosk that took it is sent back to its own last good release.

## Running it
`stet build` writes the server to tmp/main. Give each member of staff a token of 16 random bytes:

    TOKEN=$(od -An -N16 -tx1 /dev/urandom | tr -d ' ')
    STAFF_TOKENS=ann:$TOKEN tmp/main --listen 127.0.0.1:7400 --data data

The protocol isn't encrypted, so keep it on a private network or in a tunnel. It's lines of text, which you can type into `nc 127.0.0.1 7400`. Here the replies are on the right, and `…` is a token or a digest:

    STAFF …                                OK
    ADD east touch en atrium               OK …   (east's token)
    ADD west touch en atrium               OK …
    RELEASE spring /spring.zip … 600       OK 1
    STATUS                                 OK rolling wave=1 release=1 passed=0 waiting=1

And on another connection:

    KIOSK east …                           OK
    POLL                                   OK install 1 /spring.zip … 600
    APPLIED 1                              OK
    HEALTHY 1                              OK trying
    FAILED 1                               OK
    POLL                                   OK revert factory
    APPLIED factory                        OK

## The protocol
A request is one line of up to 4,096 bytes, and the first has to sign in. The reply is `OK …` or `ERR word`, and src/rejection.stet explains the words. A rejected request changes nothing. After `ERR down` or no reply, a write may or may not have been saved, so connect and send it again: a repeated ADD or RELEASE gets `ERR exists`, and TOKEN replaces a token that was lost. A connection is closed after five idle minutes.

Names have 1 to 64 of `a-z 0-9 - _ .`. There's room for 5,000 kiosks and 100,000 releases.

### Staff
| Request | What it does |
|-|-|
| `STAFF token` | Signs in. |
| `ADD kiosk model language room` | Adds a kiosk, and replies with its token. |
| `DESCRIBE kiosk model language room` | Changes its description. |
| `TOKEN kiosk` | Replaces its token, and replies with the new one. |
| `AWAY kiosk`, `BACK kiosk` | Takes it out of service, so that no wave picks it or waits for it, or puts it back. |
| `RETIRE kiosk` | Removes it. |
| `RELEASE name location sha256 wait` | Queues a release, and replies with its id. `wait` is the waiting period in seconds, up to 30 days. To narrow who it affects, add any of `models=a,b`, `languages=…` and `rooms=…`. |
| `WITHDRAW id` | Withdraws a release for good, whether it's queued, rolling out or live. |
| `STATUS` | Replies `idle`, `rolling wave=… release=… passed=… waiting=…`, `reverting waiting=…`, or `blocked release=…` if the next release has no safe first wave. |
| `KIOSKS [after]`, `WAITING [after]` | Lists all the kiosks, or those that the queue is waiting for, as `kiosk model language room content stage good=… seen=… [away]`. |
| `RELEASES [after]` | Lists the releases, as `id name location sha256 wait status`, and who each is for. |

A listing is `OK n` and then n lines, at most 100. For the next page, pass the first word of the last line. A kiosk's stage is `installing`, `trying`, `running`, `failed`, `recalled` (it hasn't yet collected its revert) or `reverting`.

If a wave is stuck, WAITING shows the silent kiosks. Go and look at them, and then send WITHDRAW if the update is to blame, or AWAY if it isn't.

### Kiosks
`content` is a release's id, or `factory` for what the kiosk came with.

| Request | What it does |
|-|-|
| `KIOSK kiosk token` | Signs in. |
| `POLL` | Replies `install`, `revert` or `keep`, and then `factory` or `id location sha256 wait`. For the first two, fetch that content, check its digest and apply it. |
| `APPLIED content` | Confirms that it's running. Any trial of it starts over. |
| `HEALTHY content` | Replies `trying` or `passed`. To pass, keep this up for `wait` seconds, with no gap of more than a quarter of that. |
| `FAILED content` | Says that it couldn't be applied, or has stopped working. POLL next. |

Poll every minute or so, and after `ERR stale`.

## What's proved, checked and tested
Proved, taking the store's tables on trust:
- The order that POLL collects never names a withdrawn release, and no request can undo a withdrawal.
- An order names a release that's still rolling out only if the kiosk is in one of its waves.
- Recording a kiosk's failure withdraws its release if that's rolling out. The next order for a kiosk whose content failed or was withdrawn is a revert to the latest good release on its record that it may still run.
- No series of healthy reports passes a trial if it leaves more than a quarter of the waiting period silent.
- A later wave has at most twice as many kiosks as have passed. Counting the passes is only tested.

Checked as the server runs, and nothing is saved if a check fails:
- Each first wave covers every affected model and language, and spares a kiosk in every shared room. That the check means this is proved.
- A release only becomes good for a kiosk by a trial, and only spreads once each kiosk in its waves has passed or been marked away. It leaves its first wave only when every affected model and language has passed.

The rest is only tested. That includes parsing and the wording of replies, signing in, which kiosks a release affects, that a safe first wave is found when there is one, that the queue keeps moving, and that confirmed writes survive crashes and power failures. Random histories are compared with a separate record of the rules, and test/largest_fleet.py takes 5,000 kiosks through a rollout on the built server.

## The code, in src/
- **main**, **talk**, **sessions**, **tokens** and **protocol** take connections, sign callers in and parse their lines.
- **commands**, **fleet** and **queries** serve staff. **calls** serves kiosks, and **orders** decides what each should run.
- **rollout** moves the queue along, with waves from **first_wave**, **wave_search** and **later_waves**.
- **state** holds the saved **kiosks** and **releases**, and **safety** has the rules for every change. **trial** judges healthy reports.
