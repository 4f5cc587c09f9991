// Tags index releases by who they're for. A release shares a tag with every kiosk that it's for,
// and with few others, so a POLL needn't read the rest.
import ./kiosks { Profile }
import ./releases { Audience, Selection }

// A model, a language and a room, any of which may be `wildcard`.
pub type Tag = (Text, Text, Text)

const wildcard = "*"

// A release has a tag for each combination of its lists, so a longer one counts as `wildcard`.
const max_names = 3

pub fn of_audience(audience: Audience) -> List<Tag> {
  claim every tag: Tag { result.has(tag) == is_tag_of(audience, tag) }

  combine(names_in(audience.models), names_in(audience.languages), names_in(audience.rooms))
}

pub fn of_profile(profile: Profile) -> List<Tag> {
  claim every audience: Audience {
    if releases.is_for(audience, profile) {
      any tag in result { is_tag_of(audience, tag) }
    }
  }

  combine([profile.model, wildcard], [profile.language, wildcard], [profile.room, wildcard])
}

fn names_in(selection: Selection) -> List<Text> {
  claim every name: Text { result.has(name) == is_listed(selection, name) }

  match selection {
    :only(names) if names.size <= max_names => names.keys().map(name => Text(name))
    else => [wildcard]
  }
}

fn combine(models: [Text], languages: [Text], rooms: [Text]) -> List<Tag> {
  claim every tag: Tag {
    result.has(tag) == (models.has(tag.0) and languages.has(tag.1) and rooms.has(tag.2))
  }

  var tags = List<Tag>()
  for model in models {
    for language in languages {
      for room in rooms { tags.push((model, language, room)) }
    }
  }

  tags
}

pub spec fn is_tag_of(audience: Audience, tag: Tag) -> Bool {
  is_listed(audience.models, tag.0)
    and is_listed(audience.languages, tag.1)
    and is_listed(audience.rooms, tag.2)
}

spec fn is_listed(selection: Selection, part: Text) -> Bool {
  if selection is :only(names) and names.size <= max_names {
    any name in names { name == part }
  } else {
    part == wildcard
  }
}
