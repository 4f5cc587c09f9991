// Searches for a small first wave. A greedy choice isn't enough, because one kiosk can use up the
// place in a room that a rarer one needs, so this backtracks.
import ./first_wave { Candidate }
import ./names { Name }
import ./rejection { Rejection }

// A contrived fleet can take exponential time, and other writes wait for the search. This allows
// several tries for each kiosk of the largest fleet.
const usual_max_tries = 20_000

// A need is a model or a language that the wave has to cover. Needs and rooms go by their positions
// in Search's lists.
data Choice { name: Name, model: Size, language: Size, room: Size, is_quiet: Bool }
data Need { testers: Int = 0, choices: List<Size> = [] }

data Room {
  kiosks: Int = 0,
  in_service: Int = 0,  // This counts only kiosks that are out of the wave,
  calling: Int = 0,     // and so does this.
}

type Search {
  choices: List<Choice> = [],
  needs: List<Need> = [],
  rooms: List<Room> = [],
  wave: Set<Name> = Set(),  // The kiosks that the search has added to the members.
  tries_left: Int,
}

pub fn find(fleet: [Candidate], max_tries: Int = usual_max_tries) -> Set<Name> {
  claim if succeeds { first_wave.has_every_member(fleet, result) }

  var search = Search.start(fleet, max_tries)
  if not search.complete() { fail Rejection.no_safe_wave }
  members = fleet.filter(kiosk => kiosk.is_member and kiosk.is_affected)
  Set.of(members.map(member => member.name)).union(search.wave)
}

fn Search.start(fleet: [Candidate], max_tries: Int) -> Search {
  var search = Search { tries_left: max_tries }
  var room_numbers = Map<Text, Size>(), need_numbers = Map<Text, Size>()
  for kiosk in fleet {
    room = number(edit room_numbers, kiosk.profile.room)
    search.rooms.grow_to(room_numbers.size, Room {})
    search.rooms[room].count(kiosk)
    if not kiosk.is_affected { continue }

    model = number(edit need_numbers, "model {kiosk.profile.model}")
    language = number(edit need_numbers, "language {kiosk.profile.language}")
    search.needs.grow_to(need_numbers.size, Need {})
    if kiosk.is_away { continue }

    for need in [model, language] {
      if kiosk.is_member {
        search.needs[need].testers += 1
      } else {
        search.needs[need].choices.push(search.choices.size)
      }
    }

    search.choices.push(Choice {
      name: kiosk.name,
      model,
      language,
      room,
      is_quiet: kiosk.is_quiet,
    })
  }

  // Adding kiosks can't help a room that its members have left without a spare.
  for kiosk in fleet {
    room = search.rooms[number(edit room_numbers, kiosk.profile.room)]
    if kiosk.is_member and room.kiosks > 1 and room.in_service == 0 { fail Rejection.no_safe_wave }
  }

  search
}

// Numbers the keys from 0, in the order that they're first seen.
fn number(edit numbers: Map<Text, Size>, key: Str) -> Size {
  next = numbers.size
  numbers.get_or_insert(key, next)
}

fn Room.count(edit self, kiosk: Candidate) {
  @kiosks += 1
  if kiosk.is_member or kiosk.is_away { return }
  @in_service += 1
  if not kiosk.is_quiet { @calling += 1 }
}

// Adds kiosks until every need is covered. If that can't be done, it leaves the wave as it was and
// returns false.
// allow(may-not-terminate): each call uses a try and adds a kiosk, so it goes no deeper than the fleet.
fn Search.complete(edit self) -> Bool {
  need = @scarcest_need() else return true
  options = @needs[need].choices.filter(choice => @is_allowed(choice))
  for choice in options.sorted_by(option => @drawbacks(option)) {
    if @tries_left <= 0 { fail Rejection.gave_up }
    @tries_left -= 1
    @set_in_wave(choice, true)
    if @complete() { return true }
    @set_in_wave(choice, false)
  }

  false
}

// Taking the need with the fewest choices first finds a dead end early.
fn Search.scarcest_need(self) -> Size? {
  var scarcest: Size? = none, fewest = Int.max_value()
  for number, need in @needs {
    if need.testers > 0 { continue }
    options = need.choices.count(choice => @is_allowed(choice))
    if options < fewest {
      scarcest = number
      fewest = options
    }
  }

  scarcest
}

fn Search.is_allowed(self, choice: Size) -> Bool {
  room = @rooms[@choices[choice].room]
  room.kiosks == 1 or room.in_service > 1
}

// In order of weight: a quiet kiosk would stall the wave, a room's last live screen shouldn't be
// risked, and one that covers only one need makes the wave larger.
fn Search.drawbacks(self, choice: Size) -> (Bool, Bool, Bool) {
  kiosk = @choices[choice]
  covers_one = @needs[kiosk.model].testers > 0 or @needs[kiosk.language].testers > 0
  (kiosk.is_quiet, @rooms[kiosk.room].calling <= 1, covers_one)
}

fn Search.set_in_wave(edit self, choice: Size, is_in: Bool) {
  kiosk = @choices[choice]
  if is_in { @wave.add(kiosk.name) } else { @wave.swap_remove(kiosk.name) }
  step = if is_in { 1 } else { -1 }
  @needs[kiosk.model].testers += step
  @needs[kiosk.language].testers += step
  @rooms[kiosk.room].in_service -= step
  if not kiosk.is_quiet { @rooms[kiosk.room].calling -= step }
}
