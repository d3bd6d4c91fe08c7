import ./samples { day }

const never_sold: Transfers = []

fn owned_by(owners: Owners) -> Ownership { Ownership { owners, transfers: never_sold } }

test "a transfer takes effect on its own date" {
  sold_twice = Ownership {
    owners: ["Acme"],
    transfers: [
      Transfer { date: day("2015-06-01"), owners: ["Bolt"] },
      Transfer { date: day("2018-01-01"), owners: ["Acme", "Cog"] },
    ],
  }

  for (date, owners) in [
    ("1900-01-01", "Acme"),
    ("2015-05-31", "Acme"),
    ("2015-06-01", "Bolt"),
    ("2017-12-31", "Bolt"),
    ("2018-01-01", "Acme Cog"),
    ("9999-12-31", "Acme Cog"),
  ] {
    expect sold_twice.owners_on(day(date)).join(" ") == owners
  }
}

test "one owner in common is enough, in any case" {
  date = day("2020-01-01")
  expect share_an_owner(owned_by(["Acme", "Émile SA"]), owned_by(["Bolt", " ÉMILE sa"]), date)
  expect not share_an_owner(owned_by(["Acme"]), owned_by(["Acme Holdings"]), date)
}

fn are_one_owner(first: Str, second: Str) -> Bool {
  share_an_owner(owned_by([first]), owned_by([second]), day("2020-01-01"))
}

test "a name is one owner in either case, whatever letter it has" {
  for code in unicode.case_pairs() + [Int('ı'), Int('İ'), Int('ŉ'), Int('ǰ')] {
    name = "a{Char.of(u32(code)) else panic("that's a letter")}b"
    for other in [unicode.upper(name), unicode.lower(name), unicode.nfd(name)] {
      expect are_one_owner(name, other)
    }
  }
}

// These languages don't follow Unicode's default rules for case, so their small letters and
// capitals are written out here.
table Language | small: Str                               | capitals: Str {
  turkish      | "abcçdefgğhıijklmnoöprsştuüvyz"          | "ABCÇDEFGĞHIİJKLMNOÖPRSŞTUÜVYZ"
  greek        | "αάἀβγδεέζηήῆθιίϊΐκλμνξοόπρσςτυύϋΰφχψωώ" | "ΑΑΑΒΓΔΕΕΖΗΗΗΘΙΙΪΪΚΛΜΝΞΟΟΠΡΣΣΤΥΥΫΫΦΧΨΩΩ"
}

test "a name is one owner in its own language's capitals" (language: Language, picks: List<u8>) {
  (small, capitals) = (language.small.char_list(), language.capitals.char_list())
  expect small.size == capitals.size
  var name = "Acme ", in_capitals = "ACME "
  for pick in picks.first_items(50) {
    name.push_char(small[Int(pick) % small.size])
    in_capitals.push_char(capitals[Int(pick) % small.size])
  }

  expect are_one_owner(name, in_capitals) and are_one_owner(in_capitals, name)
}

test "names that differ by more than case are different owners" {
  letters = "abcçdeéfgğhiíîjklmnoöpqrsştuüvwxyzżийαβγδεζηθικλμνξοπρστυφχψω".char_list()
  for first in letters {
    for second in letters {
      expect are_one_owner("αi{first}", unicode.upper("αi{second}")) == (first == second)
    }
  }
}

test "owning both filings, but never at once, isn't sharing an owner" {
  date = day("2015-06-01")
  sold = Ownership { owners: ["Acme"], transfers: [Transfer { date, owners: ["Bolt"] }] }
  bought = Ownership { owners: ["Cog"], transfers: [Transfer { date, owners: ["Acme"] }] }
  expect not share_an_owner(sold, bought, day(each("2015-05-31", "2015-06-01")))
}
