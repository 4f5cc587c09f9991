// Terms for claims about what a change leaves alone.
import ./kiosks { Kiosk }
import ./names { Name, ReleaseId }
import ./state { State }

// The kiosk wasn't added, removed or edited, except to put it in a wave.
pub spec fn leaves_kiosk(before: State, after: State, name: Name) -> Bool {
  was = before.kiosks.row(name) else return after.kiosks.row(name) is none
  after.kiosks.row(name) is some(kiosk)
    and identical(kiosk, Kiosk { ..was, member_of: kiosk.member_of })
}

// The kiosk's content, its trial and its passes are as they were, and a new kiosk has none.
pub spec fn leaves_progress(before: State, after: State, name: Name) -> Bool {
  kiosk = after.kiosks.row(name) else return true
  if before.kiosks.row(name) is some(was) {
    kiosk.content == was.content and kiosk.stage == was.stage and kiosk.good == was.good
  } else {
    kiosk.content is none and kiosk.stage is :running and kiosk.good.size == 0
  }
}

// The release wasn't queued, removed or withdrawn. It may have moved along, if it hadn't ended.
pub spec fn only_advances(before: State, after: State, id: ReleaseId) -> Bool {
  was = before.releases.row(id) else return after.releases.row(id) is none
  after.releases.row(id) is some(release)
    and release.wait == was.wait
    and if was.status is :live | :withdrawn(_) {
      identical(release, was)
    } else {
      release.status is not :withdrawn(_)
    }
}
