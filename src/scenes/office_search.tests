// An office's search for one of its own filings, which goes by that filing's relatives.
import server/scenarios { Reply, start }
import /src/main { with_server }
import ./helpers/lookups { found_for, office_search, refusal_of, search }
import ./helpers/records { citation, filing }
import ./helpers/replies { column, refusal_in }
import ./helpers/requests { get, post_citations, post_filings, post_link, withdraw_link }

with scenarios

// US1 and US2 aren't published yet. No filings are linked.
fn post_pending_filings_and_prior_art() {
  post_filings([
    filing("EP1", "2005-03-01", "2006-09-06"),
    filing("EP2", "2023-01-10", "2024-07-17"),
    filing("EP3", "2023-09-01", "2025-03-05", field: "H04W"),
    filing("EP4", "2024-03-01", "2025-09-03"),
    filing("EP5", "2024-08-01", "2026-02-04"),
    filing("JP1", "2024-07-17", "2026-01-21"),
    filing("US1", "2026-03-02", published: none),
    filing("US2", "2025-09-03", published: none),
    filing("US9", "2025-01-06", "2026-07-09", field: "E05B"),
  ])
  post_citations(["EP1", "EP3"].map(id => citation("US9", id, "2026-08-03")))
}

// What an office's search for a filing with no links should give, if the public's gives this.
fn as_dated_by(id: Str, public: Reply) -> Text {
  "{public.body.trim_suffix("}")},\"dated_by\":\"{id}\",\"not_followed\":[]}"
}

// All that an office's search says of its date, and the families that it lists.
fn explained(query: Str) -> Text { found_for(query, fields: "before dated_by not_followed") }

test "an office searches for its filing, published or not, and gets the public search's items" {
  with_server(() => {
    post_pending_filings_and_prior_art()
    query = "for=US1&field=H04"
    expect found_for(query) == "2026-03-02: EP1 EP3 EP2 EP4 EP5 JP1"
    expect office_search(query).body == as_dated_by("US1", search("before=2026-03-02&field=H04"))
    expect refusal_of(query) == "404 not_found for"

    first = office_search("{query}&limit=4")
    second = office_search("{query}&limit=4&from={first.text_at("next")}")
    expect column(first, "family") == "EP1 EP3 EP2 EP4"
    expect column(second, "family") == "EP5 JP1" and second.json_at("next") == "null"

    expect found_for("for=US9&field=H04") == "2025-01-06: EP1 EP2"
    expect office_search("for=US9&field=H04").body
      == as_dated_by("US9", search("for=US9&field=H04"))
  })
}

test "an office's search goes by its filing's relatives, as links are posted and withdrawn" {
  with_server(() => {
    post_pending_filings_and_prior_art()
    public = search("before=2026-03-02&field=H04").body
    for other in ["US2", "US7"] { post_link("US1", other) }
    expect found_for("for=US1&field=H04") == "2025-09-03: EP1 EP3 EP2"
    by_known = office_search("for=US1&known=EP1")
    expect column(by_known, "family") == "EP3" and column(by_known, "together") == "1"

    post_link("US2", "JP1")
    expect found_for("for=US1&field=H04") == "2024-07-17: EP1"
    expect found_for("for=US1&field=H04&before=2027-01-01") == "2027-01-01: EP1 EP3 EP2 EP4 EP5"

    post_link("EP5", "US1")
    expect found_for("for=US2&field=H04&before=2027-01-01") == "2027-01-01: EP1 EP3 EP2 EP4"
    expect search("before=2026-03-02&field=H04").body == public

    withdraw_link("US2", "JP1")
    expect found_for("for=US2&field=H04") == "2024-08-01: EP1 EP2"
    start([])
    expect found_for("for=US2&field=H04") == "2024-08-01: EP1 EP2"
    expect found_for("for=US2&field=H04&before=2027-01-01") == "2027-01-01: EP1 EP3 EP2 EP4 JP1"
  })
}

test "a link to a filing that hasn't been posted joins no relatives" {
  with_server(() => {
    post_pending_filings_and_prior_art()
    for id in ["US1", "EP2"] { post_link(id, "US7") }
    expect found_for("for=US1&field=H04") == "2026-03-02: EP1 EP3 EP2 EP4 EP5 JP1"
    post_filings([filing("US7", "2026-06-01", published: none)])
    expect found_for("for=US1&field=H04") == "2023-01-10: EP1"
  })
}

test "another office's filing is a relative only while it's published" {
  with_server(() => {
    post_pending_filings_and_prior_art()
    (query, secret) = ("for=US1&field=H04", filing("JP7", "2024-01-01", published: none))
    unlinked = office_search(query).body
    for id in ["US1", "US2"] { post_link(id, "JP7") }
    alone = office_search(query).body
    expect alone == unlinked.replace(`"not_followed":[]`, `"not_followed":["JP7"]`)

    post_filings([secret])
    for other in ["US1", "EP4"] { post_link("JP7", other) }
    expect office_search(query).body == alone
    expect found_for("for=JP7&field=H04&before=2027-01-01", "JP")
      == "2027-01-01: EP1 EP3 EP2 EP5 JP1"

    post_filings([filing("JP7", "2024-01-01", "2025-07-01")])
    expect found_for(query) == "2024-01-01: EP1"
    post_filings([secret])
    expect office_search(query).body == alone
  })
}

test "an office's search says which relative gave its date, and which links it didn't follow" {
  with_server(() => {
    post_pending_filings_and_prior_art()

    // US3 ties with US1. EP9 is old, and in another field.
    post_filings([
      filing("US3", "2026-03-02", published: none),
      filing("EP9", "1990-01-01", "1991-07-01", field: "A01B"),
    ])

    query = "for=US3&field=H04"
    expect explained(query) == "2026-03-02 US3 []: EP1 EP3 EP2 EP4 EP5 JP1"
    for (id, other) in [("US3", "US1"), ("US3", "JP7"), ("US1", "US7"), ("US1", "JP7")] {
      post_link(id, other)
    }

    expect explained(query) == "2026-03-02 US1 [JP7,US7]: EP1 EP3 EP2 EP4 EP5 JP1"
    next = office_search("{query}&limit=1").text_at("next")
    expect explained("{query}&limit=1") == "2026-03-02 US1 [JP7,US7]: EP1"
    expect explained("{query}&limit=1&from={next}") == "2026-03-02 US1 [JP7,US7]: EP3"

    never_posted = office_search(query).body
    for id in ["JP7", "JP8"] {
      post_filings([filing(id, "2025-08-01", published: none)])
      post_link(id, "US1")
    }

    expect office_search(query).body == never_posted
    expect explained("{query}&before=2025-08-01") == "2025-08-01 null [JP7,US7]: EP1 EP3 EP2"

    post_filings([filing("JP7", "2025-08-01", "2026-12-01")])
    expect explained(query) == "2025-08-01 JP7 [US7]: EP1 EP3 EP2"

    for other in ["US1", "JP8"] { post_link("EP9", other) }
    expect explained(query) == "1990-01-01 EP9 [US7]: "
    expect search("for=EP4&field=H04").body.ends_with(`}],"next":null,"before":"2024-03-01"}`)
  })
}

test "an office's search is given the first refusal that applies" {
  with_server(() => {
    post_pending_filings_and_prior_art()
    for query in ["for=US1&field=H04", "for=x&limit=0"] {
      expect get("/office/prior-art?{query}").status() == 401
      expect office_search(query, "KR").status() == 401
    }

    for (query, refusal) in [
      ("before=2026-01-01&field=H04", "400 bad_request for"),
      ("field=H04", "400 bad_request for"),
      ("", "400 bad_request for"),
      ("for=&field=H04", "400 bad_request for"),
      ("for=us1&field=H04", "400 bad_request for"),
      ("field=h04", "400 bad_request for"),
      ("before=x&field=H04", "400 bad_request before"),
      ("for=EP1", "400 bad_request field"),
      ("for=EP1&field=h04", "400 bad_request field"),
      ("for=EP1&known=ep1", "400 bad_request known"),
      ("for=EP1&field=H04&limit=0", "400 bad_request limit"),
      ("for=US7&known=US2", "404 not_found for"),
      ("for=US1&known=EP1,US2", "404 not_found known[1]"),
      ("for=US1&known=US1", "404 not_found known[0]"),
    ] {
      expect refusal_in(office_search(query)) == refusal
    }

    // One of these is published, one isn't, and one hasn't been posted.
    post_filings([filing("EP6", published: none)])
    refusal = office_search("for=EP1&field=H04")
    expect refusal_in(refusal) == "403 other_office"
    for id in ["EP6", "EP7"] {
      expect office_search("for={id}&known=US7").body == refusal.body
    }
  })
}
