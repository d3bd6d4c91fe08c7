// Posting and withdrawing links, and the families that they make.
import server/scenarios
import /src/main { with_server }
import ./helpers/lookups { family_of, found_for }
import ./helpers/records { filing, link }
import ./helpers/replies { refusal_in }
import ./helpers/requests { as_office, get, post_filings, post_link, send, send_as, withdraw_link }

with scenarios

test "a link joins two offices' filings until each office that posted it withdraws it" {
  with_server(() => {
    post_filings([filing("EP1"), filing("US1", filed: "2009-01-01")])
    post_link("EP1", "US1")
    post_link("US1", "EP1")
    expect get("/families/EP1").json_at("filings") == `["EP1","US1"]`
    expect as_office("EP").get("/office/filings/EP1/links").json_at("items")
      == `[{"filing":"EP1","other":"US1"}]`

    withdraw_link("EP1", "US1")
    expect family_of("EP1") == "US1"
    withdraw_link("US1", "EP1")
    expect family_of("EP1") == "EP1"
  })
}

test "an office can link only filings that it has posted" {
  with_server(() => {
    post_filings([filing("EP1")])
    expect refusal_in(send(:links([link("EP2", "EP1")]))) == "409 unknown_filing"
    expect send_as(as_office("US"), :links([link("EP1", "US1")])).status() == 403
    expect send_as(as_office("US"), :withdrawn_links([link("EP1", "US1")])).status() == 403
    expect as_office("US").get("/office/filings/EP1/links").status() == 403
  })
}

test "a filing joins two families only while it's published" {
  with_server(() => {
    post_filings([filing("EP1"), filing("EP2")])
    post_link("EP1", "US1")
    post_filings([filing("US1", filed: "2001-01-01", published: none)])
    post_link("US1", "EP2")
    expect ["EP1", "EP2"].all(id => family_of(id) == id)

    post_filings([filing("US1", filed: "2001-01-01")])
    expect ["EP1", "EP2"].all(id => family_of(id) == "US1")

    post_filings([filing("US1", filed: "2001-01-01", published: none)])
    expect ["EP1", "EP2"].all(id => family_of(id) == id)
    expect get("/families/US1").status() == 404
  })
}

test "a link from a filing to itself is accepted, and joins nothing" {
  with_server(() => {
    post_filings([
      filing("EP1", "2005-03-01", "2006-09-06"),
      filing("US1", "2026-03-02", published: none),
    ])
    for id in ["EP1", "US1"] { post_link(id, id) }
    expect get("/families/EP1").json_at("filings") == `["EP1"]`
    expect found_for("for=US1&field=H04", fields: "before dated_by not_followed")
      == "2026-03-02 US1 []: EP1"
  })
}
