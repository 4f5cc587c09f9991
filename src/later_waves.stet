// Picks each wave after the first.
import ./first_wave { Candidate }
import ./names { Name }

// A wave has up to this many kiosks for each one that has passed.
const growth = 2

data Room {
  in_service: Int = 0,
  members: Int = 0,    // These are in earlier waves.
  untouched: Int = 0,  // These are in service, and in no wave.
  in_line: Int = 0,    // This many have been considered for the new wave.
}

// Returns no kiosks if the release has reached them all.
pub fn pick(fleet: [Candidate], passed: Size) -> List<Name> {
  claim result.size <= 2 * passed

  in_line(fleet).first_items(growth * passed).map(name => copy name)
}

// The rooms take turns, and a room's last untouched kiosk goes after all the others. It's left
// for another wave if this one would otherwise have all of the room's several kiosks in service.
fn in_line(fleet: [Candidate]) -> List<Name> {
  var rooms = Map<Text, Room>()
  for kiosk in fleet {
    rooms.get_or_insert(kiosk.profile.room, Room {}).count(kiosk)
  }

  var ranked = List<(Bool, Bool, Int, Name)>()
  for kiosk in fleet.sorted_by(kiosk => kiosk.is_quiet) {
    if not kiosk.is_affected or kiosk.is_member or kiosk.is_away { continue }
    edit room = rooms.get(kiosk.profile.room) else panic("the kiosk was counted above")
    room.in_line += 1
    if room.in_service > 1 and room.in_line == room.in_service { continue }
    is_last = room.in_line == room.untouched
    ranked.push((is_last, kiosk.is_quiet, room.members + room.in_line, kiosk.name))
  }

  ranked.sorted().map(((_, _, _, name)) => copy name)
}

fn Room.count(edit self, kiosk: Candidate) {
  if not kiosk.is_away { @in_service += 1 }
  if kiosk.is_member { @members += 1 } else if not kiosk.is_away { @untouched += 1 }
}
