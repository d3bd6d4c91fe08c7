// Who owned a filing on each date, which decides what's a self-citation.
import json { Json }
import time { Date }
import unicode
import ./owner_names { are_two_owners }

pub type Owner = Text
  where it.size <= 300 and not unicode.trim(it).is_empty(), "must be a name of 1 to 300 bytes"

pub type Owners = List<Owner> where 1 <= it.size <= 100, "must have 1 to 100 owners"

// From this date on, including the date itself, these are all of the owners.
pub data Transfer is Json { date: Date, owners: Owners }

pub type Transfers = List<Transfer>
  where is_in_order(it), "must be in order of date, with no two on one day"

// `owners` are those before the first transfer. It borrows from a filing, whose history can be too
// long to copy for each citation.
pub data Ownership { owners: read Owners, transfers: read Transfers }

fn is_in_order(transfers: [Transfer]) -> Bool {
  every i in 1..transfers.size { transfers[i - 1].date < transfers[i].date }
}

pub fn Ownership.owners_on(self, date: Date) -> Owners {
  // With no transfer yet, the first owners have it.
  claim if every transfer in @transfers { date < transfer.date } { result == @owners }

  // Otherwise each transfer decides from its own date until the next one's.
  claim every i in 0..@transfers.size {
    if @transfers[i].date <= date
        and every j in i + 1..@transfers.size { date < @transfers[j].date } {
      result == @transfers[i].owners
    }
  }

  made = @transfers.partition_point(transfer => transfer.date <= date)
  if made == 0 { @owners } else { @transfers[made - 1].owners }
}

// What the claims mean by a self-citation on this date. `ruling.judge` is proved to agree with it.
pub spec fn share_an_owner(citing: Ownership, cited: Ownership, date: Date) -> Bool {
  any first in citing.owners_on(date) {
    any second in cited.owners_on(date) { not are_two_owners(first, second) }
  }
}

// A sale can't turn an earlier citation into a self-citation, or clear one that was.
pub proof fn later_sale_changes_nothing(
  before: Ownership,
  after: Ownership,
  sale: Transfer,
  date: Date,
) {
  require after.owners == before.owners, after.transfers == before.transfers + [sale]
  require date < sale.date

  claim after.owners_on(date) == before.owners_on(date)

  if before.transfers.find_last_where(transfer => transfer.date <= date) is some(last) {
    prove before.owners_on(date) == before.transfers[last].owners
    prove after.owners_on(date) == after.transfers[last].owners
  } else {
    prove before.owners_on(date) == before.owners
    prove after.owners_on(date) == after.owners
  }
}
