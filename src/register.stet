// All that the offices have posted, whether it's published or not.
import server/saved_state { Tx }
import server/store
import ./catalog { Catalog }
import ./filing { Filing, FilingId, PublishedFiling }
import ./office { Office, is_filed_at }

// The tables are private. Each way to read or change them takes an Office, or gives only what the
// catalog may have.
pub type Register { filings: store.Table<FilingId, Filing> = store.Table() }
pub Register is store.Tables

pub fn Register.new() -> Register { Register {} }

// Adds a filing, or replaces all that was posted about it before.
pub fn Register.put_filing(edit self, by: Office, id: FilingId, filing: Filing) {
  by.permit(id)
  @filings.put(id, filing)
}

pub fn Register.filing(self, by: Office, id: FilingId) -> Filing? {
  by.permit(id)
  @filings.get(id)
}

pub fn Register.guard_rules(self, before: Register, edit tx: Tx) {
  Register { filings } = self  // A new table won't compile until it's listed here.

  only_own = filings.all_changes(before.filings, (id, _, _) => is_filed_at(id, tx.user_id))
  tx.guard_rule("an office changes only its own records", only_own)
}

// The rules that tie the catalog to what was posted.
pub fn Register.guard_catalog(
  self,
  before: Register,
  catalog: Catalog,
  catalog_before: Catalog,
  edit tx: Tx,
) {
  same_filings = @filings.all_changes(before.filings, (id, _, _) => @agrees_on(id, catalog))
    and catalog.filings.all_changes(catalog_before.filings, (id, _, _) => @agrees_on(id, catalog))
  tx.guard_rule("the catalog has just the published filings", same_filings)
}

fn Register.agrees_on(self, id: FilingId, catalog: Catalog) -> Bool {
  catalog.filings.get(id)
    == if @filings.get(id) is some(filing) { PublishedFiling.of(filing) } else { none }
}
