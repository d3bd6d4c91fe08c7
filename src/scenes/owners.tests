// A citation doesn't count if its filings had an owner in common on its date.
import server/scenarios { start }
import /src/main { with_server }
import /src/model { ModelFiling }
import ./helpers/lookups { family_of, totals_of, verdicts_on }
import ./helpers/records { citation, filing, transfer }
import ./helpers/requests { as_office, get, office_of, post_citations, post_filings, post_link }

with scenarios

// For each pair of names, a US filing with the second cites an EP filing with the first.
fn expect_verdict_between(pairs: [(Str, Str)], verdict: Str, cited_by: Int) {
  with_server(() => {
    for n, (first, second) in pairs {
      (cited, citing) = ("EP{n}", "US{n}")
      owned: List<(Str, Str)> = [(cited, first), (citing, second)]
      for (id, owner) in owned {
        post_filings([filing(id, "2005-03-01", "2006-09-06", owners: [owner])])
      }

      post_citations([citation(citing, cited, "2022-01-10")])
      expect verdicts_on(cited) == verdict and totals_of(cited) == (cited_by, cited_by)
      for (id, owner) in owned {
        expect office_of(id).get("/office/filings/{id}").text_at("owners.0") == owner
        expect get("/filings/{id}").text_at("owners.0") == owner
      }
    }
  })
}

test "self-citation goes by the owners on the citation's date, even if a sale is posted late" {
  with_server(() => {
    post_filings([filing("EP1", owners: ["Acme"]), filing("US1", owners: ["Bolt"])])
    post_citations(
      ["2021-05-31", "2021-06-01", "2023-01-01"].map(date => citation("US1", "EP1", date))
    )
    expect verdicts_on("EP1") == "counts counts counts"

    post_filings([filing("EP1", owners: ["Acme"], transfers: [transfer("2021-06-01", ["BOLT"])])])
    expect verdicts_on("EP1") == "counts same_owner same_owner"

    post_filings([filing("US1", owners: ["Bolt"], transfers: [transfer("2022-01-01", ["Cog"])])])
    expect verdicts_on("EP1") == "counts same_owner counts"
  })
}

test "a transfer from before a filing was filed counts, until a posting leaves `transfers` out" {
  with_server(() => {
    assigned = transfer("2004-01-01", ["Bolt"])
    post_filings([
      filing("EP1", "2005-03-01", "2006-09-06", owners: ["Acme"], transfers: [assigned]),
      filing("US1", "2005-03-01", "2006-09-06", owners: ["Bolt"]),
    ])
    post_citations([citation("US1", "EP1", "2010-01-01")])
    expect verdicts_on("EP1") == "same_owner" and totals_of("EP1") == (0, 0)

    // This is written out, since a record always has `transfers`.
    body = `{"filings":[{"id":"EP1","title":"Title of EP1","field":"H04L",`
      + `"filed":"2005-03-01","published":"2006-09-06","owners":["Acme"]}]}`
    expect as_office("EP").post("/office/filings", body).status() == 204
    expect get("/filings/EP1").json_at("transfers") == "[]"
    expect verdicts_on("EP1") == "counts" and totals_of("EP1") == (1, 1)
  })
}

test "an owner's citation of itself doesn't count when one office writes its name in capitals" {
  (name, capitals) =
    each(("Arçelik A.Ş.", "ARÇELİK A.Ş."), ("Ελληνικά Πετρέλαια", "ΕΛΛΗΝΙΚΑ ΠΕΤΡΕΛΑΙΑ"))
  with_server(() => {
    post_filings([filing("EP1", owners: [capitals]), filing("US1", owners: [name])])
    post_citations([citation("US1", "EP1")])
    expect verdicts_on("EP1") == "same_owner" and totals_of("EP1") == (0, 0)
  })
}

test "an owner's citation of itself doesn't count when the offices spell its name differently" {
  pairs: List<(Str, Str)> = [
    ("L'Oréal", "L’Oréal"),
    ("L'Oréal", "L´Oreal"),
    ("L'Oréal", "L'OREAL"),
    ("Acme, Inc.", "ACME INC"),
    ("Nestlé S.A.", "NESTLE SA"),
    ("Rolls-Royce", "ROLLS ROYCE"),
    ("Arçelik A.Ş.", "ARCELIK AS"),
    ("NEC", "ＮＥＣ"),
    ("ソニー", "ｿﾆｰ"),
    ("Acme Inc", "Acme\u{a0}Inc"),
    ("-", " - "),
  ]

  expect_verdict_between(pairs, "same_owner", cited_by: 0)
}

test "a citation counts between owners whose names are only alike" {
  pairs: List<(Str, Str)> = [
    ("Acme", "Acme Inc."),
    ("Müller", "Mueller"),
    ("Ørsted", "Orsted"),
    ("3M", "4M"),
    ("AT&T", "AT and T"),
    ("バンダイ", "ハンタイ"),
    ("ソニー", "ソニ"),
    ("Йота", "Иота"),
    ("कमल", "कमला"),
    ("-", "?"),
  ]

  expect_verdict_between(pairs, "counts", cited_by: 1)
}

test "the longest names are matched through a sale, a taking back, a correction and a restart" {
  with_server(() => {
    owners = List.filled_by(100, n => "{n + 1}{"ά".repeat(140)}")
    citing = filing("US5", "2008-01-01", field: "G06F", owners: owners)
    sale = transfer("2015-01-01", ["100{"Α".repeat(140)}"])
    post_filings([
      filing("EP3", "2004-01-01", field: "G06F"),
      filing("EP4", "2005-03-01", field: "G06F", transfers: [sale]),
    ])
    post_link("EP4", "EP3")
    post_filings([citing])
    post_citations(["2010-01-01", "2016-01-01"].map(date => citation("US5", "EP4", date)))
    expect verdicts_on("EP4") == "counts same_owner"

    post_filings([filing("EP3", "2004-01-01", published: none, field: "G06F")])
    expect verdicts_on("EP4") == "counts same_owner"
    expect family_of("EP4") == "EP4" and totals_of("EP4") == (1, 1)

    post_filings([ModelFiling { ..citing, owners: copy owners[..99] }])
    for restarts in [false, true] {
      if restarts { start([]) }
      expect verdicts_on("EP4") == "counts counts" and totals_of("EP4") == (1, 1)
    }
  })
}
