// Posting and withdrawing citations, and the rule that none is dated before its filing.
import json
import server/scenarios { start }
import /src/main { with_server }
import ./helpers/lookups { totals_of, verdicts_on }
import ./helpers/records { citation, filing, transfer }
import ./helpers/replies { column, refusal_in }
import ./helpers/requests {
  as_office, get, post_citations, post_filings, send_as, withdraw_citations,
}

with scenarios

// EP1 passed from Acme to Bolt in 2015. Bolt's US1 and Dent's US2 were filed on 2020-05-04.
fn post_filings_of_a_sold_invention() {
  post_filings([
    filing("EP1", "2005-03-01", "2006-09-06", owners: ["Acme"], transfers: [
      transfer("2015-01-01", ["Bolt"]),
    ]),
    filing("US1", "2020-05-04", "2021-11-04", owners: ["Bolt"]),
    filing("US2", "2020-05-04", "2021-11-04", owners: ["Dent"]),
  ])
}

test "an office posts, lists and withdraws its citations" {
  with_server(() => {
    (ep, path) = (as_office("EP"), "/office/filings/EP1/citations")
    (first, second) = (citation("EP1", "US1"), citation("EP1", "US2", source: "applicant"))
    post_filings([filing("EP1")])
    post_citations([second, first, first])
    page = ep.get("{path}?limit=1")
    expect page.json_at("items") == json.encode([first])
    expect ep.get("{path}?from={page.text_at("next")}").json_at("items") == json.encode([second])

    withdraw_citations([first, first])
    expect ep.get(path).json_at("items") == json.encode([second])
  })
}

test "a citation has to be the office's own, and well formed" {
  with_server(() => {
    (ep, us, good) = (as_office("EP"), as_office("US"), citation("EP1", "US1"))
    post_filings([filing("EP1")])
    expect send_as(us, :citations([good])).status() == 403
    expect send_as(us, :withdrawn_citations([good])).status() == 403
    expect us.get("/office/filings/EP1/citations").status() == 403
    expect send_as(ep, :citations([citation("EP2", "US1")])).status() == 409
    expect send_as(ep, :citations([citation("EP1", "US1", date: "2027-03-02")])).status() == 400
    expect send_as(ep, :citations([citation("EP1", "US1", source: "rival")])).status() == 400
    expect send_as(ep, :citations(List.filled(1_001, good))).status() == 400
    expect send_as(ep, :citations(List.filled(1_000, good))).status() == 204
  })
}

test "a citation is shown only while both of its filings are published" {
  with_server(() => {
    post_filings([filing("US1", published: none), filing("US2")])
    post_citations([citation("US1", "EP1"), citation("US2", "EP1")])
    expect get("/filings/EP1/cited-by").status() == 404

    post_filings([filing("EP1")])
    expect column(get("/filings/EP1/cited-by"), "citing") == "US2"
    post_filings([filing("US1"), filing("US2", published: none)])
    expect column(get("/filings/EP1/cited-by"), "citing") == "US1"
    withdraw_citations([citation("US1", "EP1")])
    expect verdicts_on("EP1") == ""
  })
}

test "a batch with a citation that's dated before its filing is refused whole" {
  with_server(() => {
    us = as_office("US")
    post_filings_of_a_sold_invention()
    batch = [citation("US2", "EP1", "2022-01-10"), citation("US1", "EP1", "1926-01-10")]
    expect refusal_in(send_as(us, :citations(batch))) == "400 before_filing citations[1]"
    expect us.get("/office/filings/US2/citations").json_at("items") == "[]"

    day_before = citation("US2", "EP1", "2020-05-03")
    expect refusal_in(send_as(us, :citations([day_before]))) == "400 before_filing citations[0]"
    post_citations([citation("US2", "EP1", "2020-05-04")])
    expect verdicts_on("EP1") == "counts" and totals_of("EP1") == (1, 1)
  })
}

test "only its own office is told that a citation is dated before an unpublished filing" {
  with_server(() => {
    post_filings_of_a_sold_invention()
    post_filings([filing("EP2", filed: "2025-01-01", published: none)])
    post_citations(["EP2", "EP3"].map(id => citation("US2", id, "2022-01-10")))

    (from_secret, from_nothing) =
      (citation("EP2", "EP1", "2022-01-10"), citation("EP3", "EP1", "2022-01-10"))
    refusal = send_as(as_office("US"), :citations([from_secret]))
    other_refusal = send_as(as_office("US"), :citations([from_nothing]))
    expect refusal.status() == 403 and other_refusal.status() == 403
    expect refusal.body == other_refusal.body
    expect refusal_in(send_as(as_office("EP"), :citations([from_secret])))
      == "400 before_filing citations[0]"
  })
}

test "a citation stands when its filing is posted again with a later date, and can be withdrawn" {
  with_server(() => {
    post_filings_of_a_sold_invention()
    first_day = citation("US2", "EP1", "2020-05-04")
    post_citations([first_day])
    post_filings([filing("US2", "2020-06-01", "2021-11-04", owners: ["Dent"])])
    expect refusal_in(send_as(as_office("US"), :citations([first_day])))
      == "400 before_filing citations[0]"
    for restarts in [false, true] {
      if restarts { start([]) }
      citing = get("/families/EP1/cited-by")
      expect column(citing, "family") == "US2" and column(citing, "first_cited") == "2020-05-04"
    }

    withdraw_citations([first_day])
    expect totals_of("EP1") == (0, 0)
  })
}
