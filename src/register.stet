// All that the offices have posted, whether it's published or not.
import server/saved_state { Tx }
import server/store
import ./filing { Filing, FilingId }
import ./office { Office, is_filed_at }

// The tables are private, and each way to read or change them takes an Office.
pub type Register { filings: store.Table<FilingId, Filing> = store.Table() }
pub Register is store.Tables

pub fn Register.new() -> Register { Register {} }

// Adds a filing, or replaces all that was posted about it before.
pub fn Register.put_filing(edit self, by: Office, id: FilingId, filing: Filing) {
  by.permit(id)
  @filings.put(id, filing)
}

pub fn Register.guard_rules(self, before: Register, edit tx: Tx) {
  Register { filings } = self  // A new table won't compile until it's listed here.

  only_own = filings.all_changes(before.filings, (id, _, _) => is_filed_at(id, tx.user_id))
  tx.guard_rule("an office changes only its own records", only_own)
}
