import ./samples { day }

const never_sold: Transfers = []

fn owned_by(owners: Owners) -> Ownership { Ownership { owners, transfers: never_sold } }

test "a transfer takes effect on its own date" {
  sold_twice = Ownership {
    owners: ["Acme"],
    transfers: [
      Transfer { date: day("2015-06-01"), owners: ["Bolt"] },
      Transfer { date: day("2018-01-01"), owners: ["Acme", "Cog"] },
    ],
  }

  for (date, owners) in [
    ("1900-01-01", "Acme"),
    ("2015-05-31", "Acme"),
    ("2015-06-01", "Bolt"),
    ("2017-12-31", "Bolt"),
    ("2018-01-01", "Acme Cog"),
    ("9999-12-31", "Acme Cog"),
  ] {
    expect sold_twice.owners_on(day(date)).join(" ") == owners
  }
}

test "one owner in common is enough, in any case" {
  date = day("2020-01-01")
  expect share_an_owner(owned_by(["Acme", "Émile SA"]), owned_by(["Bolt", " ÉMILE sa"]), date)
  expect not share_an_owner(owned_by(["Acme"]), owned_by(["Acme Holdings"]), date)
}

test "owning both filings, but never at once, isn't sharing an owner" {
  date = day("2015-06-01")
  sold = Ownership { owners: ["Acme"], transfers: [Transfer { date, owners: ["Bolt"] }] }
  bought = Ownership { owners: ["Cog"], transfers: [Transfer { date, owners: ["Acme"] }] }
  expect not share_an_owner(sold, bought, day(each("2015-05-31", "2015-06-01")))
}
