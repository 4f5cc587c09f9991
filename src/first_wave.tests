// Each line is a kiosk's name, model, language and room, and then any of its flags.
fn fleet_of(lines: [Str]) -> List<Candidate> {
  lines.map(line => {
    words = line.words().list()
    Candidate {
      name: words[0],
      profile: Profile { model: words[1], language: words[2], room: words[3] },
      is_affected: not words.has("unaffected"),
      is_member: words.has("member"),
      is_away: words.has("away"),
      is_quiet: words.has("quiet"),
    }
  })
}

fn wave_of(lines: [Str]) -> Text { pick(fleet_of(lines)).keys().sorted().join(" ") }

test "the wave is small, and covers each model and language" {
  expect wave_of(["a m1 en hall", "b m1 fr hall", "c m2 en hall", "d m2 fr hall"]) == "a d"
}

test "a room's only kiosk may be in the wave, but a shared room is preferred" {
  expect wave_of(["a m1 en nook"]) == "a"
  expect wave_of(["a m1 en nook", "b m1 en hall", "c m1 en hall"]) == "b"
}

test "a room's spare may be unaffected, but not away" {
  expect wave_of(["a m1 en hall", "b m2 en hall"]) fails :no_safe_wave
  expect wave_of(["a m1 en hall", "b m2 en hall unaffected"]) == "a"
  expect wave_of(["a m1 en hall", "b m1 en hall away"]) fails :no_safe_wave
}

test "there has to be an affected kiosk" {
  expect wave_of([]) fails :nobody
  expect wave_of(["a m1 en hall unaffected"]) fails :nobody
}

test "kiosks that call in are preferred, unless their spare doesn't" {
  expect wave_of(["a m1 en hall quiet", "b m1 en hall", "c m1 en hall"]) == "b"
  expect wave_of(["a m1 en hall", "b m1 en hall quiet", "c m1 en loft", "d m1 en loft"]) == "c"
}

test "a member that's away keeps its place, and gets a stand-in" {
  expect wave_of(["a m1 en hall member away", "b m1 en hall", "c m1 en loft"]) == "a c"
}

// `a` is tried first, but it takes the hall's one place, and `c` and `d` can't both replace `b`.
test "a choice that leads to a dead end is undone, unless the tries run out" {
  fleet = fleet_of([
    "a m1 en hall",
    "b m2 fr hall",
    "c m3 fr loft",
    "d m2 de loft",
    "e m1 en nook",
    "f m3 de cave",
  ])
  wave = pick(fleet)
  expect wave.has("b") and wave.has("e") and not wave.has("a")
  expect wave_search.find(fleet, max_tries: wave.size) fails :gave_up
}

test "the checks reject a wave that misses a model, a language or a spare" {
  fleet = fleet_of(["a m1 en hall", "b m1 fr hall", "c m2 en loft"])
  expect not is_covering(fleet, Set.of<Name>(["a", "b"]))
  expect not is_covering(fleet, Set.of<Name>(["a", "c"]))
  expect not is_sparing(fleet, Set.of<Name>(["a", "b", "c"]))
}

test "the checks reject a wave with a kiosk that isn't affected, or isn't in the fleet" {
  fleet = fleet_of(["a m1 en hall", "b m1 en loft unaffected"])
  expect not is_on_target(fleet, Set.of<Name>(["a", each("b", "c")]))
}

type Small = Int where 0 <= it <= 2
type Role = free | unaffected | member | away | quiet | away_member
data Drawn { model: Small, language: Small, room: Small, role: Role }
type DrawnFleet = List<Drawn> where it.size <= 8

fn may_be_wave(fleet: [Candidate], wave: Set<Name>) -> Bool {
  fleet.all(kiosk => if wave.has(kiosk.name) {
    kiosk.is_member or (kiosk.is_affected and not kiosk.is_away)
  } else {
    not kiosk.is_member
  })
}

test "a release is only refused if no set of kiosks would do" (drawn: DrawnFleet) {
  fleet = fleet_of(
    List
      .filled_by(drawn.size, i => {
        Drawn { model, language, room, role } = drawn[i]
        "k{i} m{model} l{language} r{room} {role.name.replace("_", " ")}"
      })
      .map(line => line[..])
  )

  wave = pick(fleet) catch reason {
    expect reason == if fleet.any(kiosk => kiosk.is_affected) { :no_safe_wave } else { :nobody }
    for bits in 1..1 << fleet.size {
      var subset = Set<Name>()
      for i, kiosk in fleet {
        if (bits >> i) % 2 == 1 { subset.add(kiosk.name) }
      }

      expect not (may_be_wave(fleet, subset)
        and is_covering(fleet, subset)
        and is_sparing(fleet, subset))
    }

    return
  }

  expect may_be_wave(fleet, wave)
}
