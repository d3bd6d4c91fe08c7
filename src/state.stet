// The stored data. Each change is synced to a log on disk before its response is sent.
import server/saved_state { Tx }
import server/store
import ./filing { Filing, FilingId }
import ./office { Office }
import ./register { Register }

pub type State { pub readonly register: Register = Register() }
pub State is store.Tables

pub const database = saved_state.Database<State>.new()

pub fn State.post_filings(edit self, by: Office, filings: [(FilingId, Filing)]) {
  for (id, filing) in filings { @register.put_filing(by, id, filing) }
}

pub State is saved_state.Stored {
  // This runs after every change. If a rule is broken, nothing is saved.
  fn rules(before: State, after: State, edit tx: Tx) {
    State { register } = after  // A new part won't compile until it's listed here.

    register.guard_rules(before.register, edit tx)
  }
}
