// One content release: what it is, who it's for, and how far it has got.
import ./kiosks { Profile }
import ./names { Digest, Location, Name, WaitSeconds }

pub type Selection = any_name | only(Set<Name>)

pub data Audience {
  models: Selection = :any_name,
  languages: Selection = :any_name,
  rooms: Selection = :any_name,
}

pub type Status =
  | queued
  | rolling(wave: Int)
  | live
  | withdrawn(failed_on: Name?)  // It names the kiosk, unless staff withdrew it.

pub data Release {
  name: Name,
  location: Location,
  digest: Digest,
  wait: WaitSeconds,  // How long each kiosk has to stay healthy.
  audience: Audience,
  status: Status = :queued,
  watch: WaitSeconds? = none,  // How long a kiosk that has been sent it may be silent.
  first: Set<Name> = Set(),    // The kiosks that staff want in its first wave.
}

pub fn Status.describe(self) -> Text {
  match self {
    :queued => "queued"
    :rolling(wave) => "rolling wave={wave}"
    :live => "live"
    :withdrawn(none) => "withdrawn"
    :withdrawn(some(kiosk)) => "withdrawn failed_on={kiosk}"
  }
}

fn Selection.has(self, name: Name) -> Bool {
  match self {
    :any_name => true
    :only(names) => names.has(name)
  }
}

// A release is for a kiosk unless one of its lists leaves out the kiosk's model, language or room.
pub spec fn is_for(audience: Audience, profile: Profile) -> Bool {
  not (audience.models is :only(models) and not models.has(profile.model))
    and not (audience.languages is :only(languages) and not languages.has(profile.language))
    and not (audience.rooms is :only(rooms) and not rooms.has(profile.room))
}

pub fn Audience.includes(self, profile: Profile) -> Bool {
  claim result == is_for(self, profile)

  @models.has(profile.model) and @languages.has(profile.language) and @rooms.has(profile.room)
}

// Keeps only the models and languages that have been tried, so that a new kind of kiosk doesn't get
// the release with no first wave.
pub fn Audience.narrow_to(edit self, tried: [Profile]) {
  @models = :only(Set.of(tried.map(profile => profile.model)))
  @languages = :only(Set.of(tried.map(profile => profile.language)))
}
