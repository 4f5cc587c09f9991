// The stored data, and the rules that every change to it has to follow.
import server/saved_state
import server/store
import ./kiosks { Kiosk }
import ./names { Name }
import ./rejection { Rejection }

pub const max_kiosks = 5_000

pub data State { kiosks: store.Table<Name, Kiosk> = store.Table(max_rows: max_kiosks) }

pub State is store.Tables

pub const database = saved_state.Database<State>.new()

pub State is saved_state.Stored {
  // This runs after every change, and nothing is saved if a rule is broken.
  fn rules(_before: State, _after: State, edit _tx: saved_state.Tx) {}
}

pub fn State.kiosk(self, name: Name) -> Kiosk { @kiosks.get(name) else fail Rejection.missing }
