import ./ownership { Owners, Transfer, Transfers }
import ./samples { day }

const never_sold: Transfers = []

fn owned_by(owners: Owners) -> Ownership { Ownership { owners, transfers: never_sold } }

// Whether a citation between two families is dropped for their owners.
fn is_self_citation(citing: Ownership, cited: Ownership, date: Date) -> Bool {
  var matcher = OwnerMatcher()
  parties = (Party { family: "US1", ownership: citing }, Party { family: "EP1", ownership: cited })
  judge(parties.0, parties.1, date, edit matcher) is :same_owner
}

test "one owner in common is enough, in any case" {
  date = day("2020-01-01")
  expect is_self_citation(owned_by(["Acme", "Émile SA"]), owned_by(["Bolt", " ÉMILE sa"]), date)
  expect not is_self_citation(owned_by(["Acme"]), owned_by(["Acme Holdings"]), date)
}

test "owning both filings, but never at once, isn't sharing an owner" {
  date = day("2015-06-01")
  sold = Ownership { owners: ["Acme"], transfers: [Transfer { date, owners: ["Bolt"] }] }
  bought = Ownership { owners: ["Cog"], transfers: [Transfer { date, owners: ["Acme"] }] }
  expect not is_self_citation(sold, bought, day(each("2015-05-31", "2015-06-01")))
}
