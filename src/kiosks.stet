// What the server knows about one kiosk.
import ./names { Name, ReleaseId, WaitSeconds }
import ./tokens { TokenHash }
import ./trial { Reading, Streak }

const quiet_after = 10m

// Every call saves the whole kiosk, so it remembers only this many releases to go back to.
const max_good_releases = 64

pub data Profile { model: Name, language: Name, room: Name }

// How far a kiosk has got with the content that it was last given.
pub type Stage = installing | reverting | running | trying(Streak) | failed

pub data Kiosk {
  profile: Profile,
  token: TokenHash,
  is_away: Bool = false,  // Staff have said that it's out of service.
  last_call: Moment? = none,
  member_of: ReleaseId? = none,  // The latest release whose waves it was put in.
  content: ReleaseId? = none,    // What it was last given. None is its factory content.
  stage: Stage = :running,
  good: List<ReleaseId> = [],  // The releases whose trials it has passed, the newest last.
  failed_through: ReleaseId = ReleaseId(0),  // The newest live release that failed on it.
}

pub fn Kiosk.is_member_of(self, id: ReleaseId) -> Bool { @member_of == id }

pub fn Kiosk.has_passed(self, id: ReleaseId) -> Bool { @good.has(id) }

// Whether a release's next wave has to wait for this kiosk.
pub fn Kiosk.holds_up(self, id: ReleaseId) -> Bool {
  @is_member_of(id) and not @is_away and not @has_passed(id)
}

pub fn Kiosk.is_silent_for(self, limit: Duration, now: Moment) -> Bool {
  not (@last_call is some(last_call) and now - last_call <= limit)
}

pub fn Kiosk.is_quiet(self, now: Moment) -> Bool { @is_silent_for(quiet_after, now) }

// It has confirmed that it's running this release, and hasn't yet passed it.
pub spec fn Kiosk.is_on_trial(self, id: ReleaseId) -> Bool {
  @content == id and @stage is :running | :trying(_) and not @good.has(id)
}

pub spec fn Kiosk.streak(self) -> Streak? {
  if @stage is :trying(streak) { streak } else { none }
}

// Counts a healthy report, and returns whether it completes the trial of the kiosk's content.
pub fn Kiosk.extend_trial(
  edit self,
  last_reading: Reading?,
  reading: Reading,
  wait: WaitSeconds,
) -> Bool {
  streak = trial.extend(
    if @stage is :trying(earlier) { earlier } else { none },
    last_reading,
    reading,
    wait,
  )
  @stage = :trying(streak)
  streak.has_passed(wait)
}

// `earlier` is what to keep of its record. A kiosk that has moved may pass an older release after a
// newer one.
pub fn Kiosk.record_pass(edit self, id: ReleaseId, earlier: [ReleaseId]) {
  @good = copy earlier.last_items(max_good_releases - 1)
  @good.push(id)
  @good.sort()
  @stage = :running
}

pub fn Kiosk.record_failure(edit self) {
  content = @content
  @good.retain(id => id != content)
  @stage = :failed
}
