// What makes a first wave safe. wave_search.stet proposes one, and this module decides.
import ./kiosks { Profile }
import ./names { Name }
import ./rejection { Rejection }
import ./wave_search

// One kiosk, as a release's waves see it.
pub data Candidate {
  name: Name,
  profile: Profile,
  is_affected: Bool = true,
  is_member: Bool = false,  // It's in one of this release's waves already, or has to be.
  is_away: Bool = false,    // Staff have said that it's out of service.
  is_quiet: Bool = false,   // It hasn't called in lately.
}

// Returns the whole first wave, including any members that it has already. `fleet` has to list
// every kiosk, since one that isn't affected can still be its room's spare.
pub fn pick(fleet: [Candidate]) -> Set<Name> {
  claim if succeeds {
    covers_everything(fleet, result)
      and spares_every_room(fleet, result)
      and has_only_affected(fleet, result)
      and has_every_member(fleet, result)
  }

  if not fleet.any(kiosk => kiosk.is_affected) { fail Rejection.nobody }
  wave = wave_search.find(fleet)
  is_safe = is_covering(fleet, wave) and is_sparing(fleet, wave) and is_on_target(fleet, wave)
  if not is_safe { panic("the wave isn't safe") }
  wave
}

// Each affected model and language is tried by a kiosk that's in service.
pub spec fn covers_everything(fleet: [Candidate], wave: Set<Name>) -> Bool {
  every kiosk in fleet {
    if kiosk.is_affected {
      (any tester in fleet {
        wave.has(tester.name) and not tester.is_away and tester.profile.model == kiosk.profile.model
      })
        and (any tester in fleet {
          wave.has(tester.name)
            and not tester.is_away
            and tester.profile.language == kiosk.profile.language
        })
    }
  }
}

// If a kiosk in the wave shares its room, then a kiosk there is in service and out of the wave.
pub spec fn spares_every_room(fleet: [Candidate], wave: Set<Name>) -> Bool {
  every kiosk in fleet {
    if wave.has(kiosk.name) and fleet.count(other => other.profile.room == kiosk.profile.room) > 1 {
      any spare in fleet {
        spare.profile.room == kiosk.profile.room and not wave.has(spare.name) and not spare.is_away
      }
    }
  }
}

pub spec fn has_only_affected(fleet: [Candidate], wave: Set<Name>) -> Bool {
  every name in wave {
    any kiosk in fleet { kiosk.name == name and kiosk.is_affected }
  }
}

pub spec fn has_every_member(fleet: [Candidate], wave: Set<Name>) -> Bool {
  every kiosk in fleet {
    if kiosk.is_member and kiosk.is_affected { wave.has(kiosk.name) }
  }
}

fn is_covering(fleet: [Candidate], wave: Set<Name>) -> Bool {
  claim if result { covers_everything(fleet, wave) }

  testers = fleet.filter(kiosk => wave.has(kiosk.name) and not kiosk.is_away)
  models = Set.of(testers.map(tester => tester.profile.model))
  languages = Set.of(testers.map(tester => tester.profile.language))
  fleet.all(kiosk => {
    not kiosk.is_affected
      or (models.has(kiosk.profile.model) and languages.has(kiosk.profile.language))
  })
}

fn is_sparing(fleet: [Candidate], wave: Set<Name>) -> Bool {
  claim if result { spares_every_room(fleet, wave) }

  spares = fleet.filter(kiosk => not wave.has(kiosk.name) and not kiosk.is_away)
  spared_rooms = Set.of(spares.map(spare => spare.profile.room))
  fleet.all(kiosk => {
    not wave.has(kiosk.name)
      or spared_rooms.has(kiosk.profile.room)
      or fleet.count(other => other.profile.room == kiosk.profile.room) == 1
  })
}

fn is_on_target(fleet: [Candidate], wave: Set<Name>) -> Bool {
  claim if result { has_only_affected(fleet, wave) }

  affected = Set.of(fleet.filter(kiosk => kiosk.is_affected).map(kiosk => kiosk.name))
  wave.all(name => affected.has(name))
}
