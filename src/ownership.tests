import ./samples { day }

test "a transfer takes effect on its own date" {
  sold_twice = Ownership {
    owners: ["Acme"],
    transfers: [
      Transfer { date: day("2015-06-01"), owners: ["Bolt"] },
      Transfer { date: day("2018-01-01"), owners: ["Acme", "Cog"] },
    ],
  }

  for (date, owners) in [
    ("1900-01-01", "Acme"),
    ("2015-05-31", "Acme"),
    ("2015-06-01", "Bolt"),
    ("2017-12-31", "Bolt"),
    ("2018-01-01", "Acme Cog"),
    ("9999-12-31", "Acme Cog"),
  ] {
    expect sold_twice.owners_on(day(date)).join(" ") == owners
  }
}
