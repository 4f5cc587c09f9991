// Decides what a kiosk should run. That's worked out afresh at each call, and never queued for the
// kiosk, so there's no old order for it to find after an absence.
import ./holds
import ./kiosks { Kiosk }
import ./names { Name, ReleaseId }
import ./neighbors
import ./releases
import ./state { State }
import ./tags { Tag }

pub type Action = install | revert | keep

pub data Order { action: Action, content: ReleaseId? }

pub fn next_order(state: State, name: Name, kiosk: Kiosk, now: Moment) -> Order {
  // Whatever the kiosk has missed, it's never told to run a withdrawn release.
  claim not is_withdrawn(state, result.content)

  // It only gets a release that's for it, and during the rollout only if it's in one of the waves.
  claim if result.content is some(id) { is_usable(state, kiosk, id) }

  // It goes back to its last good release when it has to, and at no other time.
  claim (result.action is :revert) == is_due_revert(state, kiosk)
  claim if is_due_revert(state, kiosk) {
    result.content == kiosk.good.last_where(id => is_usable(state, kiosk, id))
  }

  // A room's last working screen isn't put on trial.
  claim if result.content is some(id) and is_new_to(kiosk, id) and is_rolling(state, id) {
    not neighbors.is_last_screen(state, name, kiosk.profile.room)
  }

  // Nor is any kiosk while the queue is on hold.
  claim if result.content is some(id) and is_new_to(kiosk, id) and is_rolling(state, id) {
    not holds.is_held(state, id, now)
  }

  // Nothing else holds an update back, and nothing takes back an order.
  claim every id: ReleaseId {
    if not is_due_revert(state, kiosk) and is_on_offer(state, name, kiosk, id, now) {
      result.action is :install and result.content is some(given) and given >= id
    }
  }

  claim if not is_due_revert(state, kiosk) and kiosk.content is some(id) {
    result.content is some(given) and given >= id
  }

  if state.must_revert(kiosk) { return revert(state, kiosk) }
  if newer_release(state, name, kiosk, now) is some(id) {
    return Order { action: :install, content: id }
  }

  Order {
    action: if kiosk.stage is :installing { :install } else { :keep },
    content: kiosk.content,
  }
}

// The kiosk's revert, if it stays due until the kiosk confirms it. One for content that has only
// stopped suiting the kiosk doesn't, until it's collected, since DESCRIBE can call it off.
pub fn standing_revert(state: State, kiosk: Kiosk) -> Order? {
  claim (result is not none)
    == (kiosk.stage is :failed | :reverting or is_withdrawn(state, kiosk.content))
  claim if result is some(order) {
    order.action is :revert
      and order.content == kiosk.good.last_where(id => is_usable(state, kiosk, id))
      and not is_withdrawn(state, order.content)
  }

  is_recalled = kiosk.content is some(id) and state.release(id).status is :withdrawn(_)
  if is_recalled or kiosk.stage is :failed | :reverting { revert(state, kiosk) } else { none }
}

fn revert(state: State, kiosk: Kiosk) -> Order {
  Order { action: :revert, content: state.good_releases(kiosk).last() }
}

// Each release replaces all of a kiosk's content, so it goes straight to the newest that it may
// run. If it has to wait for the one that's rolling out, it can still have a live one.
fn newer_release(state: State, name: Name, kiosk: Kiosk, now: Moment) -> ReleaseId? {
  claim every id: ReleaseId {
    if is_on_offer(state, name, kiosk, id, now) { result is some(given) and given >= id }
  }

  var newest: ReleaseId? = none
  own_tags = tags.of_profile(kiosk.profile)
  for done, tag in own_tags {
    invariant every id: ReleaseId {
      every earlier in own_tags[..done] {
        if is_on_offer(state, name, kiosk, id, now) and has_tag(state, id, earlier) {
          newest is some(given) and given >= id
        }
      }
    }

    floor = newest else max(kiosk.content else ReleaseId(0), kiosk.failed_through)
    newest = newest_with_tag(state, name, kiosk, now, tag, floor) else newest
  }

  newest
}

fn newest_with_tag(
  state: State,
  name: Name,
  kiosk: Kiosk,
  now: Moment,
  tag: Tag,
  floor: ReleaseId,
) -> ReleaseId? {
  claim if result is some(id) { id > floor }
  claim every id: ReleaseId {
    if id > floor and is_on_offer(state, name, kiosk, id, now) and has_tag(state, id, tag) {
      result is some(given) and given >= id
    }
  }

  for row in state.releases.all_with_key(it => it.offered, tag).after(floor).reversed() {
    invariant every later: ReleaseId {
      if later > floor
          and is_on_offer(state, name, kiosk, later, now)
          and has_tag(state, later, tag) {
        _rest.rows_left().has(later)
      }
    }

    id = row.key()
    if not state.may_run(kiosk, id) { continue }
    if not state.is_rolling(id) { return id }
    if holds.is_on_hold(state, id, now) or neighbors.lacks_cover(state, name, kiosk) { continue }
    return id
  }

  none
}

spec fn has_tag(state: State, id: ReleaseId, tag: Tag) -> Bool {
  state.releases.row(id) is some(release) and tags.is_tag_of(release.audience, tag)
}

pub spec fn is_withdrawn(state: State, content: ReleaseId?) -> Bool {
  content is some(id) and state.releases.row(id)?.status is some(:withdrawn(_))
}

pub spec fn is_rolling(state: State, id: ReleaseId) -> Bool {
  state.releases.row(id)?.status is some(:rolling(_))
}

pub spec fn is_new_to(kiosk: Kiosk, id: ReleaseId) -> Bool {
  kiosk.content != id and not kiosk.good.has(id)
}

// The release would be an update for the kiosk, and the kiosk doesn't have to wait for it.
spec fn is_on_offer(state: State, name: Name, kiosk: Kiosk, id: ReleaseId, now: Moment) -> Bool {
  is_usable(state, kiosk, id)
    and id > (kiosk.content else ReleaseId(0))
    and id > kiosk.failed_through
    and not (is_rolling(state, id) and holds.is_held(state, id, now))
    and not (is_rolling(state, id) and neighbors.is_last_screen(state, name, kiosk.profile.room))
}

// A revert is still due once it has been collected, until the kiosk confirms it.
pub spec fn is_due_revert(state: State, kiosk: Kiosk) -> Bool {
  kiosk.stage is :failed | :reverting
    or is_withdrawn(state, kiosk.content)
    or (kiosk.content is some(id) and not is_usable(state, kiosk, id))
}

pub spec fn is_usable(state: State, kiosk: Kiosk, id: ReleaseId) -> Bool {
  release = state.releases.row(id) else return false
  releases.is_for(release.audience, kiosk.profile)
    and (release.status is :live or (release.status is :rolling(_) and kiosk.member_of == id))
}
