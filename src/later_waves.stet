// Picks each wave after the first.
import ./first_wave { Candidate }
import ./names { Name }

// A wave has up to this many kiosks for each one that has passed.
const growth = 2

// Returns no kiosks if the release has reached them all.
pub fn pick(fleet: [Candidate], passed: Size) -> List<Name> {
  claim result.size <= 2 * passed

  in_line(fleet).first_items(growth * passed).map(name => copy name)
}

// The rooms take turns, and a room's last untouched kiosk goes after all the others.
fn in_line(fleet: [Candidate]) -> List<Name> {
  var updated = Map<Text, Int>(), untouched = Map<Text, Int>()
  for kiosk in fleet {
    if kiosk.is_member {
      updated.increment(kiosk.profile.room)
    } else if not kiosk.is_away {
      untouched.increment(kiosk.profile.room)
    }
  }

  var ranked = List<(Bool, Bool, Int, Name)>()
  for kiosk in fleet.sorted_by(kiosk => kiosk.is_quiet) {
    if not kiosk.is_affected or kiosk.is_member or kiosk.is_away { continue }
    edit turn = updated.get_or_insert(kiosk.profile.room, 0)
    edit left = untouched.get(kiosk.profile.room) else panic("the kiosk was counted above")
    turn += 1
    left -= 1
    ranked.push((left == 0, kiosk.is_quiet, turn, kiosk.name))
  }

  ranked.sorted().map(((_, _, _, name)) => copy name)
}
