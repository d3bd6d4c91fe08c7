// One family citing another counts once, and a citation within a family doesn't count.
import server/scenarios
import /src/main { with_server }
import ./helpers/lookups { totals_of, verdicts_on }
import ./helpers/records { citation, filing, transfer }
import ./helpers/replies { column }
import ./helpers/requests {
  get, post_citations, post_filings, post_link, withdraw_citations, withdraw_link,
}

with scenarios

test "one family citing another counts once, even when late links merge either of them" {
  with_server(() => {
    post_filings(["EP1", "EP2", "US1", "US2"].map(id => filing(id)))
    post_citations([
      citation("US1", "EP1", "2022-01-01"),
      citation("US1", "EP1", "2023-01-01"),
      citation("US2", "EP1", "2021-01-01", "applicant"),
      citation("US2", "EP2", "2024-01-01"),
    ])
    expect totals_of("EP1") == (1, 2) and totals_of("EP2") == (1, 1)

    post_link("EP2", "EP1")
    expect totals_of("EP2") == (2, 2)
    post_link("US2", "US1")
    expect totals_of("EP2") == (1, 1)
    expect get("/families/EP2/cited-by").json_at("items")
      == `[{"family":"US1","title":"Title of US1","year":2010,"field":"H04L","first_cited":"2022-01-01"}]`
    expect column(get("/families/EP2/cited-by?by=anyone"), "first_cited") == "2021-01-01"

    post_link("US1", "EP2")
    expect totals_of("US1") == (0, 0)
    for (id, other) in [("US1", "EP2"), ("US2", "US1"), ("EP2", "EP1")] { withdraw_link(id, other) }

    expect totals_of("EP1") == (1, 2) and totals_of("EP2") == (1, 1)
  })
}

test "a citation stops counting while its filings are in one family" {
  with_server(() => {
    post_filings([filing("EP1"), filing("US1")])
    post_citations([citation("US1", "EP1"), citation("US1", "US1")])
    expect verdicts_on("EP1") == "counts" and verdicts_on("US1") == "same_family"
    post_link("EP1", "US1")
    expect verdicts_on("EP1") == "same_family"
    withdraw_link("EP1", "US1")
    expect verdicts_on("EP1") == "counts"
  })
}

test "a pair counts for as long as one of its citations does" {
  with_server(() => {
    post_filings([
      filing("EP1", owners: ["Acme"], transfers: [transfer("2022-01-01", ["Bolt"])]),
      filing("US1", owners: ["Acme"]),
    ])
    (own, applicant) =
      (citation("US1", "EP1", "2021-01-01"), citation("US1", "EP1", "2022-01-01", "applicant"))
    post_citations([own, applicant])
    expect totals_of("EP1") == (0, 1)
    withdraw_citations([applicant])
    expect totals_of("EP1") == (0, 0)
  })
}
