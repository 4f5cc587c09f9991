// Keeps urgent saves apart from all the others. When a change doesn't fit on the disk, as a large
// wave may not, the store also refuses every change that was being saved along with it.
import tasks

// How many ordinary saves are under way, and how many urgent ones are under way or waiting.
type Counts { ordinary: Int = 0, urgent: Int = 0 }

fn Counts.of_kind(self, is_urgent: Bool) -> Int {
  if is_urgent { @urgent } else { @ordinary }
}

fn Counts.add(edit self, is_urgent: Bool, count: Int) {
  if is_urgent { @urgent += count } else { @ordinary += count }
  if @of_kind(is_urgent) == 0 { turn_ended.wake_all() }
}

pub shared port Saves = Counts { of_kind, add }

default Saves = Counts {}

const turn_ended = tasks.Notify.new()

unique type Turn { is_urgent: Bool } cleanup Saves.add(is_urgent, -1)

// Runs `save` once no save of the other kind is under way. Urgent ones go first.
pub fn in_turn<R, E>(is_urgent: Bool, save: fn() -> R fails E) -> R fails E {
  if not is_urgent {
    _ = turn_ended.wait_until(() => Saves.of_kind(is_urgent: true) == 0)
  }

  Saves.add(is_urgent, 1)
  _turn = Turn { is_urgent }
  if is_urgent {
    _ = turn_ended.wait_until(() => Saves.of_kind(is_urgent: false) == 0)
  }

  save()
}
