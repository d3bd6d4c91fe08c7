// These tests run the real server on a simulated network, disk and clock, on 2027-03-01.
import random
import tasks
import server/access_test { Customer }
import server/request_search
import server/scenarios { Reply, anonymous, power_loss, set_disk_fault, start }
import server/two_worlds
import ./model { Model, Post }
import ./scenes/helpers/comparisons {
  compare_citations, compare_search, compare_with, stands_posted,
}
import ./scenes/helpers/histories {
  posts_without_secrets, random_bursts, random_doubtful_citations, random_office_search,
  random_post, random_post_to_search, random_relatives, random_search,
}
import ./scenes/helpers/lookups {
  family_of, found_by, found_for, found_together, office_search, refusal_of, search, totals_of,
}
import ./scenes/helpers/records { citation, filing, link, recently, transfer }
import ./scenes/helpers/replies { column, fields_in, refusal_in }
import ./scenes/helpers/requests {
  as_office, get, play, post_citations, post_filings, post_link, send, send_all, send_as, token_of,
  withdraw_citations, withdraw_link,
}

with scenarios

// EP, US and JP have tokens.
pub fn with_server(scene: fn()) { with_server_on([], scene) }

// `files` has the path and the bytes of each file that the disk starts with.
pub fn with_server_on(files: [(Str, [u8])], scene: fn()) {
  tokens = ["EP", "US", "JP"].map(code => "{code}:{token_of(code)}").join(",")
  scenarios.run(main, settings: ["OFFICE_TOKENS={tokens}"], files: files, scene)
}

test "only its own office can tell that an unpublished filing exists" {
  with_server(() => {
    post_filings([filing("EP1", published: none)])
    expect as_office("EP").get("/office/filings/EP1").text_at("title") == "Title of EP1"
    expect as_office("EP").get("/office/filings/EP2").status() == 404
    for id in ["EP1", "EP2"] {
      expect get("/filings/{id}").status() == 404
      expect get("/office/filings/{id}").status() == 401
      expect as_office("US").get("/office/filings/{id}").status() == 403
    }
  })
}

// US1 was filed after its relative EP1, in another field, but was published first.
fn post_prior_art() {
  post_filings([
    filing("EP1", "2005-03-01", "2006-09-06"),
    filing("US1", "2006-02-27", "2006-08-31", field: "G06F"),
    filing("EP2", "2005-06-01", "2006-12-06"),
    filing("EP3", "2005-09-01", "2010-01-15"),
    filing("EP4", "2008-01-10", "2009-07-15", field: "H04W"),
    filing("EP5", "2008-02-01", "2009-08-05", field: "H04W"),
    filing("EP6", "2007-04-02", "2008-10-08", field: "G06F"),
    filing("US9", "2010-06-01", "2011-12-01", field: "A61K"),
  ])
  post_filings(
    List.filled_by(4, n => filing("US{11 + n}", "2020-05-04", "2021-11-04", field: "E05B"))
  )
  post_link("US1", "EP1")

  date = "2022-01-10"
  post_citations(["EP1", "US1", "EP2", "EP4", "EP6"].map(id => citation("US11", id, date)))
  post_citations(["EP1", "EP3", "EP6"].map(id => citation("US12", id, date)))
  post_citations(["US1", "EP2"].map(id => citation("US13", id, date)))
  post_citations(["US13", "US14"].map(id => citation(id, "EP5", date, "applicant")))
}

test "a search lists what was published before its date, by standing in its own year and field" {
  with_server(() => {
    post_prior_art()
    reply = search("before=2010-01-15&field=H04")
    expect column(reply, "family") == "EP1 EP4 EP2 EP5"
    expect column(reply, "percentile") == "66.6 50.0 33.3 0.0"
    expect reply.json_at("items.0")
      == `{"family":"EP1","title":"Title of EP1","year":2005,"field":"H04L",`
        + `"cited_by":3,"rank":1,"out_of":3,"percentile":66.6,"times_average":1.50,`
        + `"document":"US1","published":"2006-08-31","together":null}`
    expect found_by("before=2010-01-15&field=H04&by=anyone") == "EP1 EP5 EP2 EP4"
    expect found_by("before=2010-01-16&field=H04") == "EP1 EP4 EP2 EP3 EP5"

    var from = ""
    for families in ["EP1 EP4", "EP2 EP3", "EP5"] {
      page = search("before=2010-01-16&field=H04&limit=2&from={from}")
      expect column(page, "family") == families and page.text_at("before") == "2010-01-16"
      from = fields_in(page, "next")
    }

    expect from == "null"
  })
}

test "any of a family's filings can put it before a search's date, or in its fields" {
  with_server(() => {
    post_prior_art()
    early = search("before=2006-09-01&field=H04L")
    expect column(early, "family") == "EP1" and column(early, "document") == "US1"
    expect search("before=2006-08-31&field=H04L").body
      == `{"items":[],"next":null,"before":"2006-08-31"}`

    computing = search("before=2011-01-01&field=G06F")
    expect column(computing, "family") == "EP1 EP6" and column(computing, "field") == "H04L G06F"
    expect found_by("before=2011-01-01&field=G,H04W,G06F") == "EP1 EP4 EP6 EP5"
    expect found_by("before=2011-01-01&field=H04LX") == ""
    expect found_by("before=9999-12-31&field=A") == "US9"
    expect found_by("before=0001-01-01&field=A") == ""
  })
}

test "of the filings that were published on a family's first day, the lowest id is its document" {
  with_server(() => {
    post_filings([filing("US1", filed: "2009-01-01"), filing("EP2"), filing("EP10")])
    for id in ["EP2", "EP10"] { post_link(id, "US1") }
    reply = search("before=2020-01-02&field=H")
    expect column(reply, "family") == "US1" and column(reply, "document") == "EP10"
  })
}

test "families whose percentiles are shown as equal are in order of how much they're cited" {
  with_server(() => {
    // One in each year is uncited. So the rest are above 2.77% in 2010, and above 2.70% in 2011.
    older = List.filled_by(36, n => filing("EP{n}", filed: "2010-01-01"))
    newer = List.filled_by(37, n => filing("EP{100 + n}", filed: "2011-01-01"))
    _ = send_all([
      :filings(older + newer),
      :filings(["US1", "US2"].map(id => filing(id, filed: "2012-01-01"))),
      :citations((older[1..] + newer[1..]).map(it => citation("US1", it.id))),
      :citations(newer[1..].map(it => citation("US2", it.id))),
    ])

    reply = search("before=2021-01-01&field=H&from=35&limit=2")
    expect column(reply, "family") == "EP136 EP1" and column(reply, "percentile") == "2.7 2.7"
  })
}

test "a search by known references lists what's most often cited with any of them" {
  with_server(() => {
    post_prior_art()
    query = "before=2011-01-01&known=EP1,EP2"
    expect found_together(query) == "EP6 EP4 EP3: 2 1 1"
    expect search("before=2011-01-01&known=EP1,US1,EP2").body == search(query).body
    expect search("{query},{repeated("EP2", 18)}").body == search(query).body
    expect found_together("{query}&field=H04") == "EP4 EP3: 1 1"
    expect found_together("{query}&by=anyone") == "EP6 EP5 EP3 EP4: 2 1 1 1"
    expect found_together("before=2009-07-15&known=EP1,EP2") == "EP6: 2"
    expect found_by("before=2011-01-01&known=US9") == ""
  })
}

test "a search for a filing leaves out its family, and goes by that family's earliest filing date" {
  with_server(() => {
    post_prior_art()
    expect search("for=US9&field=H04").text_at("before") == "2010-06-01"
    expect found_by("for=US9&field=H04") == "EP1 EP4 EP2 EP3 EP5"
    expect search("for=US1&field=H04").body == `{"items":[],"next":null,"before":"2005-03-01"}`
    expect found_by("for=US1&field=H04&before=2007-01-01") == "EP2"
    expect found_together("for=EP4&before=2011-01-01&field=H&known=EP1,EP2") == "EP3: 1"

    // The examined family's own citations count, and it may be one of the known.
    expect found_together("for=US12&known=EP3") == "EP1 EP6: 1 1"
    expect found_together("for=EP3&known=EP3") == ": "
    expect found_together("for=EP3&known=EP3&before=2011-01-01") == "EP1 EP6: 1 1"
  })
}

test "an earlier relative changes a search only once it's published" {
  with_server(() => {
    post_prior_art()
    queries = ["for=US9&field=H04", "for=JP1&field=H04", "before=2011-01-01&known=EP1,JP1"]
    bodies = queries.map(query => search(query).body)

    post_filings([filing("JP1", filed: "2009-08-01", published: none)])
    post_link("US9", "JP1")
    expect queries.map(query => search(query).body) == bodies
    expect refusal_of(queries[1]) == "404 not_found for"
    expect refusal_of(queries[2]) == "404 not_found known[1]"

    post_filings([filing("JP1", "2009-08-01", "2011-02-10")])
    expect search(queries[0]).text_at("before") == "2009-08-01"
    expect found_by(queries[0]) == "EP1 EP4 EP2"
  })
}

test "a search follows a late split, merge or sale" {
  with_server(() => {
    post_prior_art()
    withdraw_link("US1", "EP1")
    expect found_by("before=2006-09-01&field=H04L") == ""
    expect found_by("before=2006-09-01&field=G06F") == "US1"

    post_link("US12", "US11")
    query = "before=2011-01-01&known=EP1,EP2"
    expect found_together(query) == "US1 EP4 EP3 EP6: 2 1 1 1"
    start([])
    expect found_together(query) == "US1 EP4 EP3 EP6: 2 1 1 1"

    sale = transfer("2021-01-01", ["Owner of US11", "Owner of US12"])
    post_filings([filing("EP6", "2007-04-02", "2008-10-08", field: "G06F", transfers: [sale])])
    expect found_together(query) == "US1 EP4 EP3: 2 1 1"
  })
}

fn repeated(entry: Str, times: Size) -> Text { List.filled_by(times, _ => entry).join(",") }

test "a search with a missing or malformed value is refused, and told which" {
  with_server(() => {
    for query in ["", "field=H04", "before=2011-02-30&field=H04", "before=&field=H04"] {
      expect refusal_of(query) == "400 bad_request before"
    }

    for fields in [
      "",
      "H04,",
      ",H04",
      "H04,,G",
      "h04",
      "H04,%20G",
      "%FF",
      "H".repeat(17),
      repeated("H", 21),
    ] {
      expect refusal_of("before=2011-01-01&field={fields}") == "400 bad_request field"
    }

    for ids in ["", "EP1,", "EP1,ep2", "EP", repeated("EP1", 21)] {
      expect refusal_of("before=2011-01-01&field=H&known={ids}") == "400 bad_request known"
    }

    for id in ["", "ep1", "EP1,EP2"] {
      expect refusal_of("for={id}&field=H04") == "400 bad_request for"
    }

    expect refusal_of("for=JP2&field=h04") == "400 bad_request field"
    expect refusal_of("known=x&field=x&for=x&before=x") == "400 bad_request before"
    expect refusal_of("known=x&field=x&for=x") == "400 bad_request for"
    expect refusal_of("known=x&field=x") == "400 bad_request before"
    expect refusal_of("known=x&field=x&for=JP2") == "400 bad_request field"
    expect refusal_of("for=JP2") == "400 bad_request field"
    expect refusal_of("for=JP2&before=&field=H04") == "400 bad_request before"
    expect refusal_of("before=2011-01-01&known={repeated("EP1", 21)}") == "400 bad_request known"
    expect refusal_of("before=2011-01-01&field=&known=EP1") == "400 bad_request field"
    expect refusal_of("before=2011-01-01") == "400 bad_request field"
    expect refusal_of("before=2011-01-01&field=H&by=rivals") == "400 bad_request by"
    expect refusal_of("before=2011-01-01&field=H&limit=1001") == "400 bad_request limit"
    expect found_by("before=2011-01-01&field={repeated("H", 20)}") == ""
  })
}

test "a search is told the first of its ids that isn't a published filing" {
  with_server(() => {
    post_filings([filing("EP1"), filing("EP2", published: none)])
    expect refusal_of("before=2011-01-01&known=EP1,EP2,EP3") == "404 not_found known[1]"
    expect refusal_of("before=2011-01-01&known=EP1,EP1,EP3") == "404 not_found known[2]"
    expect refusal_of("for=JP2&known=JP3") == "404 not_found for"
    expect refusal_of("for=EP2&before=2011-01-01&field=H") == "404 not_found for"
    expect refusal_of("for=EP1&known=JP3") == "404 not_found known[0]"
    expect refusal_of("before=2011-01-01&known=EP3,ep1") == "400 bad_request known"
  })
}

// US1 and US2 aren't published yet.
fn with_pending_filings(scene: fn()) {
  with_server(() => {
    post_filings([
      filing("EP1", "2005-03-01", "2006-09-06"),
      filing("EP2", "2023-01-10", "2024-07-17"),
      filing("EP3", "2023-09-01", "2025-03-05", field: "H04W"),
      filing("EP4", "2024-03-01", "2025-09-03"),
      filing("EP5", "2024-08-01", "2026-02-04"),
      filing("JP1", "2024-07-17", "2026-01-21"),
      filing("US1", "2026-03-02", published: none),
      filing("US2", "2025-09-03", published: none),
      filing("US9", "2025-01-06", "2026-07-09", field: "E05B"),
    ])
    post_citations(["EP1", "EP3"].map(id => citation("US9", id, "2026-08-03")))
    scene()
  })
}

// What an office's search for a filing with no links should give, if the public's gives this.
fn as_dated_by(id: Str, public: Reply) -> Text {
  "{public.body.trim_suffix("}")},\"dated_by\":\"{id}\",\"not_followed\":[]}"
}

test "an office searches for its filing, published or not, and gets the public search's items" {
  with_pending_filings(() => {
    query = "for=US1&field=H04"
    expect found_for(query) == "2026-03-02: EP1 EP3 EP2 EP4 EP5 JP1"
    expect office_search(query).body == as_dated_by("US1", search("before=2026-03-02&field=H04"))
    expect refusal_of(query) == "404 not_found for"

    first = office_search("{query}&limit=4")
    second = office_search("{query}&limit=4&from={first.text_at("next")}")
    expect column(first, "family") == "EP1 EP3 EP2 EP4"
    expect column(second, "family") == "EP5 JP1" and second.json_at("next") == "null"

    expect found_for("for=US9&field=H04") == "2025-01-06: EP1 EP2"
    expect office_search("for=US9&field=H04").body
      == as_dated_by("US9", search("for=US9&field=H04"))
  })
}

test "an office's search goes by its filing's relatives, as links are posted and withdrawn" {
  with_pending_filings(() => {
    public = search("before=2026-03-02&field=H04").body
    for other in ["US2", "US7"] { post_link("US1", other) }
    expect found_for("for=US1&field=H04") == "2025-09-03: EP1 EP3 EP2"
    by_known = office_search("for=US1&known=EP1")
    expect column(by_known, "family") == "EP3" and column(by_known, "together") == "1"

    post_link("US2", "JP1")
    expect found_for("for=US1&field=H04") == "2024-07-17: EP1"
    expect found_for("for=US1&field=H04&before=2027-01-01") == "2027-01-01: EP1 EP3 EP2 EP4 EP5"

    post_link("EP5", "US1")
    expect found_for("for=US2&field=H04&before=2027-01-01") == "2027-01-01: EP1 EP3 EP2 EP4"
    expect search("before=2026-03-02&field=H04").body == public

    withdraw_link("US2", "JP1")
    expect found_for("for=US2&field=H04") == "2024-08-01: EP1 EP2"
    start([])
    expect found_for("for=US2&field=H04") == "2024-08-01: EP1 EP2"
    expect found_for("for=US2&field=H04&before=2027-01-01") == "2027-01-01: EP1 EP3 EP2 EP4 JP1"
  })
}

test "a link to a filing that hasn't been posted joins no relatives" {
  with_pending_filings(() => {
    for id in ["US1", "EP2"] { post_link(id, "US7") }
    expect found_for("for=US1&field=H04") == "2026-03-02: EP1 EP3 EP2 EP4 EP5 JP1"
    post_filings([filing("US7", "2026-06-01", published: none)])
    expect found_for("for=US1&field=H04") == "2023-01-10: EP1"
  })
}

test "another office's filing is a relative only while it's published" {
  with_pending_filings(() => {
    (query, secret) = ("for=US1&field=H04", filing("JP7", "2024-01-01", published: none))
    unlinked = office_search(query).body
    for id in ["US1", "US2"] { post_link(id, "JP7") }
    alone = office_search(query).body
    expect alone == unlinked.replace(`"not_followed":[]`, `"not_followed":["JP7"]`)

    post_filings([secret])
    for other in ["US1", "EP4"] { post_link("JP7", other) }
    expect office_search(query).body == alone
    expect found_for("for=JP7&field=H04&before=2027-01-01", "JP")
      == "2027-01-01: EP1 EP3 EP2 EP5 JP1"

    post_filings([filing("JP7", "2024-01-01", "2025-07-01")])
    expect found_for(query) == "2024-01-01: EP1"
    post_filings([secret])
    expect office_search(query).body == alone
  })
}

// EP9 is old, and in another field. US1 and US2 aren't published yet.
fn with_filings_to_link(scene: fn()) {
  with_server(() => {
    post_filings([
      filing("EP1", "2005-03-01", "2006-09-06"),
      filing("EP2", "2024-03-01", "2025-09-03"),
      filing("EP9", "1990-01-01", "1991-07-01", field: "A01B"),
      filing("US1", "2026-03-02", published: none),
      filing("US2", "2026-03-02", published: none),
    ])
    scene()
  })
}

// All that an office's search says of its date, and the families that it lists.
fn explained(query: Str) -> Text { found_for(query, fields: "before dated_by not_followed") }

test "an office's search says which relative gave its date, and which links it didn't follow" {
  with_filings_to_link(() => {
    query = "for=US2&field=H04"
    expect explained(query) == "2026-03-02 US2 []: EP1 EP2"
    for (id, other) in [("US2", "US1"), ("US2", "JP7"), ("US1", "US7"), ("US1", "JP7")] {
      post_link(id, other)
    }

    expect explained(query) == "2026-03-02 US1 [JP7,US7]: EP1 EP2"
    next = office_search("{query}&limit=1").text_at("next")
    expect explained("{query}&limit=1") == "2026-03-02 US1 [JP7,US7]: EP1"
    expect explained("{query}&limit=1&from={next}") == "2026-03-02 US1 [JP7,US7]: EP2"

    never_posted = office_search(query).body
    for id in ["JP7", "JP8"] {
      post_filings([filing(id, "2025-08-01", published: none)])
      post_link(id, "US1")
    }

    expect office_search(query).body == never_posted
    expect explained("{query}&before=2025-08-01") == "2025-08-01 null [JP7,US7]: EP1"

    post_filings([filing("JP7", "2025-08-01", "2026-12-01")])
    expect explained(query) == "2025-08-01 JP7 [US7]: EP1"

    for other in ["US1", "JP8"] { post_link("EP9", other) }
    expect explained(query) == "1990-01-01 EP9 [US7]: "
    expect search("for=EP2&field=H04").body.ends_with(`}],"next":null,"before":"2024-03-01"}`)
  })
}

test "an office's search is given the first refusal that applies" {
  with_pending_filings(() => {
    for query in ["for=US1&field=H04", "for=x&limit=0"] {
      expect get("/office/prior-art?{query}").status() == 401
      expect office_search(query, "KR").status() == 401
    }

    for (query, refusal) in [
      ("before=2026-01-01&field=H04", "400 bad_request for"),
      ("field=H04", "400 bad_request for"),
      ("", "400 bad_request for"),
      ("for=&field=H04", "400 bad_request for"),
      ("for=us1&field=H04", "400 bad_request for"),
      ("field=h04", "400 bad_request for"),
      ("before=x&field=H04", "400 bad_request before"),
      ("for=EP1", "400 bad_request field"),
      ("for=EP1&field=h04", "400 bad_request field"),
      ("for=EP1&known=ep1", "400 bad_request known"),
      ("for=EP1&field=H04&limit=0", "400 bad_request limit"),
      ("for=US7&known=US2", "404 not_found for"),
      ("for=US1&known=EP1,US2", "404 not_found known[1]"),
      ("for=US1&known=US1", "404 not_found known[0]"),
    ] {
      expect refusal_in(office_search(query)) == refusal
    }

    // One of these is published, one isn't, and one hasn't been posted.
    post_filings([filing("EP6", published: none)])
    refusal = office_search("for=EP1&field=H04")
    expect refusal_in(refusal) == "403 other_office"
    for id in ["EP6", "EP7"] {
      expect office_search("for={id}&known=US7").body == refusal.body
    }
  })
}

test "a misspelt term is refused, after a missing token and before an unknown id" {
  with_filings_to_link(() => {
    post_filings([filing("JP8", "2025-08-01", published: none)])
    expect refusal_of("for=EP2&field=H04&befor=2000-01-01") == "400 bad_request befor"
    query = "for=US2&field=H04&befor=2000-01-01"
    expect refusal_in(office_search(query)) == "400 bad_request befor"
    expect get("/office/prior-art?{query}").status() == 401

    for (path, name) in [
      ("/rankings?year=2005&field=H04L&bye=anyone&lmit=5", "bye"),
      ("/revivals?asof=2020-01-01", "asof"),
      ("/filings/EP1/cited-by?by=anyone", "by"),
      ("/families/JP8/cited-with?atleast=1", "atleast"),
      ("/families/JP99/cited-with?atleast=1", "atleast"),
    ] {
      expect refusal_in(get(path)) == "400 bad_request {name}"
    }

    expect get("/rankings?year=2005&field=H04L&by=anyone&limit=5&from=").status() == 200
    expect get("/families/EP1?by=anyone").status() == 200
  })
}

// Each route that gives a list, with the terms that it needs, and all that it takes besides `from`
// and `limit`. ID stands for a filing.
table ListRoute | path: Str                          | names: Str {
  own_links     | "/office/filings/ID/links?"        | ""
  own_citations | "/office/filings/ID/citations?"    | ""
  own_search    | "/office/prior-art?for=ID&field=H" | "by before for field known"
  citations     | "/filings/ID/cited-by?"            | ""
  citing        | "/families/ID/cited-by?"           | "by"
  companions    | "/families/ID/cited-with?"         | "by at_least"
  ranking       | "/rankings?year=2010&field=H04L"   | "by year field"
  revivals      | "/revivals?"                       | "by field as_of"
  search        | "/prior-art?for=ID&field=H"        | "by before for field known"
}

// A good value for each name that any list takes.
const good_terms: List<(Text, Text)> = [
  ("from", "1"),
  ("limit", "5"),
  ("by", "anyone"),
  ("before", "2021-01-01"),
  ("for", "US1"),
  ("field", "H04L"),
  ("known", "EP1"),
  ("at_least", "1"),
  ("year", "2010"),
  ("as_of", "2021-01-01"),
]

test "each list takes just its own names, and refuses the first other one whatever its id" {
  set_time_limit(120s)
  route = each(ListRoute.all)
  with_server(() => {
    post_filings([filing("US1"), filing("EP1"), filing("EP2", published: none)])
    (us, path) = (as_office("US"), route.path.replace("ID", "US1"))
    taken = "{route.names} from limit".words().list()
    var others: List<Text> = ["examined", "id", "é"]
    for (name, value) in good_terms {
      others.extend([name.upper_ascii(), name[1..], "{name}s"])
      if not taken.has(name) {
        others.push(name)
      } else if not path.contains("{name}=") {
        expect us.get("{path}&{name}={value}").status() == 200
      }
    }

    for id in ["US1", "US7", "EP1", "EP2"] {
      for name in others {
        asked =
          "{route.path.replace("ID", id)}&{name.percent_encode()}{["=1", "=", ""][name.size % 3]}"
        expect refusal_in(us.get("{asked}&aaa=1")) == "400 bad_request {name}"
        expect get(asked).status() == if path.starts_with("/office") { 401 } else { 400 }
      }
    }

    // A name that's written with an escape is the same name, so its value isn't ignored.
    expect refusal_in(us.get("{path}&%6Cimit=0")) == "400 bad_request limit"
    expect us.get("{path}&&%6Cimit=1&").status() == 200
    expect ["=1", "%FF=1", "%=1"].all(term => us.get("{path}&{term}").status() == 400)
  })
}

test "nobody else can tell that an office has an unpublished filing" {
  set_time_limit(5m)
  two_worlds.run(with_server, worlds => {
    (ep, us) = (as_office("EP"), as_office("US"))
    post_filings(["EP1", "US1", "US2", "US3"].map(id => filing(id)))
    post_citations([citation("US1", "EP1"), citation("US2", "EP1"), citation("US2", "EP9")])

    // If it were published, it would merge two families, change their year and be cited by a third.
    _ = worlds.secretly(owner: ep, outsiders: [us, anonymous()], () => {
      post_filings([filing("EP9", filed: "2001-01-01", published: none)])
      post_link("EP9", "EP1")
      post_link("EP9", "US3")
      send_as(ep, :citations([citation("EP9", "US1"), citation("EP9", "US2")]))
    })

    post_link("US1", "EP9")
    post_citations([citation("US3", "EP9")])
    for date in ["2000-12-31", "2001-01-01"] {
      expect send_as(us, :citations([citation("EP9", "US3", date)])).status() == 403
      expect refusal_in(send_as(us, :citations([citation("US3", "EP9", date)])))
        == "400 before_filing citations[0]"
    }

    post_filings([filing("US3", filed: "2009-01-01")])
    worlds.also_get([
      "/rankings?year=2001&field=H04L",
      "/rankings?year=2010&field=H04L&limit=1",
      "/families/US1/cited-with?at_least=1",
      "/families/EP9",
      "/prior-art?before=2030-01-01&field=H",
      "/prior-art?before=2030-01-01&known=US1",
      "/prior-art?for=EP1&field=H",
      "/prior-art?for=EP9&field=H",
      "/prior-art?for=EP1&known=US1,EP9",
      "/office/prior-art?for=US1&field=H",
      "/office/prior-art?for=US3&field=H&before=2030-01-01",
      "/office/prior-art?for=EP9&field=H",
      "/office/prior-art?for=US1&known=US2,EP9",
      "/office/filings/EP9",
    ])
  })
}

// What outsiders ask for, besides each route with each id.
const prying_paths: List<Text> = [
  "/rankings?year=2001&field=H04L",
  "/rankings?year=2010&field=H04L&limit=1",
  "/rankings?year=2010&field=H04L&by=anyone",
  "/rankings?year=2017&field=H04&by=anyone&limit=1",
  "/families/US1/cited-with?at_least=1&by=anyone",
  "/filings/US1/cited-by?limit=1",
  "/revivals?by=anyone",
  "/prior-art?before=2030-01-01&field=H&by=anyone",
  "/prior-art?before=2030-01-01&known=US1,US2&by=anyone",
  "/prior-art?for=EP1&field=H",
  "/prior-art?for=EP2&field=H",
  "/prior-art?for=US1&known=US2,EP2",
  "/office/prior-art?for=US1&field=H",
  "/office/prior-art?for=US1&field=H&before=2030-01-01",
  "/office/prior-art?for=US2&field=H&before=2030-01-01",
  "/office/prior-art?for=US3&field=H&before=2030-01-01",
  "/office/prior-art?for=US1&known=US2,EP2",
  "/office/prior-art?for=EP2&field=H",
  "/families/EP2",
  "/office/filings/EP2",
]

test "nobody else can tell that an unpublished filing was in a batch with published ones" {
  set_time_limit(5m)
  two_worlds.run(with_server, worlds => {
    post_filings(["US1", "US2", "US3"].map(id => filing(id)))
    (first, last) = (filing("EP1"), filing("EP3"))
    secret = filing("EP2", filed: "2001-01-01", published: none)
    (kept_link, wrong_link) = (link("EP3", "US3"), link("EP3", "US2"))
    (kept_citation, wrong_citation) =
      (citation("EP1", "US1", recently), citation("EP3", "US1", recently))
    _ = worlds.secretly_either(
      owner: as_office("EP"),
      outsiders: [as_office("US"), anonymous()],
      () => send_all([
        :filings([first, secret, last]),
        :links([link("EP2", "EP1"), kept_link, link("EP3", "EP2"), link("EP2", "US2"), wrong_link]),
        :citations([
          citation("EP2", "US1", recently),
          kept_citation,
          citation("EP1", "EP2", recently),
          citation("EP2", "US2", recently),
          wrong_citation,
        ]),
        :withdrawn_links([link("EP2", "US2"), wrong_link]),
        :withdrawn_citations([citation("EP2", "US2", recently), wrong_citation]),
      ]),
      () => send_all([
        :filings([first, last]),
        :links([kept_link, wrong_link]),
        :citations([kept_citation, wrong_citation]),
        :withdrawn_links([wrong_link]),
        :withdrawn_citations([wrong_citation]),
      ]),
    )

    _ = send_all([
      :links([link("US1", "EP2"), link("US2", "US3")]),
      :citations([citation("US2", "EP2", recently), citation("US2", "EP1", recently)]),
    ])
    worlds.also_get(prying_paths)
  })
}

test "a filing that's taken back leaves no trace that it was ever published" {
  set_time_limit(5m)
  two_worlds.run(with_server, worlds => {
    post_filings(["EP1", "EP3", "US1", "US2", "US3"].map(id => filing(id)))
    post_citations(["US1", "US2", "US3"].map(id => citation(id, "EP2", recently)))
    post_citations([citation("EP1", "EP3"), citation("EP1", "US1"), citation("EP3", "US1")])

    // While it's published, it merges two families, names them, changes their year and revives
    // them.
    _ = worlds.secretly(owner: as_office("EP"), outsiders: [as_office("US"), anonymous()], () => {
      _ = send_all([
        :filings([filing("EP2", filed: "2001-01-01")]),
        :links([link("EP2", "EP1"), link("EP2", "EP3")]),
        :citations([citation("EP2", "US1", recently), citation("EP2", "US2", recently)]),
      ])
      expect column(as_office("EP").get("/revivals"), "family") == "EP2"
      send_all([:filings([filing("EP2", published: none)])])
    })

    post_link("US1", "EP2")
    withdraw_citations([citation("US3", "EP2", recently)])
    worlds.also_get(prying_paths)
  })
}

test "outsiders can't tell a random history from its outcome posted without the secrets" {
  set_time_limit(5m)
  var rng = random.new(u64(each(0..4))), model = Model {}, history = List<Post>()
  for step in 1..=40 {
    // The last post makes sure that there's a secret.
    post = if step < 40 {
      random_post(edit rng, model)
    } else {
      :filings([filing("EP2", published: none)])
    }

    model.apply(post)
    history.push(post)
  }

  two_worlds.run(with_server, worlds => {
    _ = worlds.secretly_either(
      owner: as_office("EP"),
      outsiders: [as_office("US"), anonymous()],
      () => send_all(history),
      () => send_all(posts_without_secrets(model)),
    )

    worlds.also_get(prying_paths)
  })
}

test "another office's cursor doesn't lead to that office's records" {
  with_server(() => {
    for id in ["EP1", "US1"] {
      _ = send_all([
        :filings([filing(id, published: none)]),
        :links(["JP1", "JP2"].map(other => link(id, other))),
        :citations(["JP1", "JP2"].map(other => citation(id, other))),
      ])
    }

    for (own, other) in [("EP", "US"), ("US", "EP")] {
      for list in ["links", "citations"] {
        cursor = as_office(other).get("/office/filings/{other}1/{list}?limit=1").text_at("next")
        reply = as_office(own).get("/office/filings/{own}1/{list}?from={cursor}")
        expect not reply.json_at("items").contains(other)
      }
    }
  })
}

test "links, citations and a publication that arrive at once are counted once" {
  with_server(() => {
    post_filings([filing("EP1"), filing("EP2", published: none), filing("US1"), filing("US2")])
    simulate(
      only: [],
      () => tasks.all(
        () => post_link("EP2", "EP1"),
        () => post_link("US1", "US2"),
        () => post_citations([citation("US1", "EP1"), citation("US2", "EP2")]),
        () => post_filings([filing("EP2")]),
      ),
    )

    expect totals_of("EP2") == (1, 1) and family_of("EP2") == "EP1"
  })
}

// Work takes no time in a scene, so a slow disk stands in for long posts.
test "posts that have waited for minutes get their usual answers" {
  with_server(() => {
    set_disk_fault(:slow(10s))
    began = Clock.monotonic()
    statuses = tasks.map_index(20, n => {
      office = as_office(["EP", "US"][n % 2]).with_timeout(15m)
      send_as(office, :filings([filing(["EP{n}", "US{n}", "EP{n}", "EP{n}"][n % 4])])).status()
    })

    expect Clock.monotonic() - began > 2m
    expect statuses == List.filled_by(20, n => if n % 4 == 3 { 403 } else { 204 })
    expect search("before=2021-01-01&field=H").int_at("items.size") == 15
  })
}

test "whatever fails while offices post at once, each post is whole, and kept if acknowledged" {
  set_time_limit(5m)
  codes: List<Str> = ["EP", "US", "JP"]
  with_server(() => {
    replies = simulate(
      () => tasks.map(
        codes,
        code => send_as(as_office(code), :filings([filing("{code}1"), filing("{code}2")])),
      )
    )

    power_loss()
    start([])
    for n, code in codes {
      saved = [1, 2].count(number => get("/filings/{code}{number}").status() == 200)
      expect saved == 2 or (saved == 0 and replies[n].end is not :status(204))
    }
  })
}

test "a search that races a merge sees all of it or none" {
  with_server(() => {
    _ = send_all([
      :filings(["EP1", "EP2"].map(id => filing(id))),
      :filings(["US1", "US2"].map(id => filing(id))),
      :citations(["US1", "US2"].flat_map(id => [citation(id, "EP1"), citation(id, "EP2")])),
    ])

    query = "before=2021-01-01&known=EP1"
    apart = search(query).body
    (first, _, second) = simulate(
      only: [],
      () => tasks.all(() => search(query), () => post_link("US2", "US1"), () => search(query)),
    )

    expect found_together(query) == "EP2: 1"
    merged = search(query).body
    expect [first.body, second.body].all(body => body == apart or body == merged)
  })
}

test "an office's search that races a batch of links sees all of it or none" {
  with_server(() => {
    _ = send_all([
      :filings([filing("EP1", filed: "2001-01-01"), filing("EP2")]),
      :filings(["US1", "US2"].map(id => filing(id, published: none))),
    ])

    query = "for=US1&field=H&before=2021-01-01"
    (first, _, second) = simulate(
      only: [],
      () => tasks.all(
        () => found_for(query),
        () => send_all([:links([link("US1", "EP2"), link("US1", "US2"), link("US2", "EP1")])]),
        () => found_for(query),
      ),
    )

    expect found_for(query) == "2021-01-01: "
    expect [first, second].all(found => found is "2021-01-01: EP1 EP2" | "2021-01-01: ")
  })
}

// This runs many times, with a crash, a power loss, a full disk or a failed sync at each step.
test "whatever fails, a batch is saved whole or not at all, and is kept if it was acknowledged" {
  set_time_limit(5m)
  with_server(() => {
    post_filings(["EP1", "EP2", "US1"].map(id => filing(id)))
    batch = [citation("US1", "EP1"), citation("US1", "EP2")]
    reply = simulate(() => send_as(as_office("US"), :citations(batch)))

    saved = as_office("US").get("/office/filings/US1/citations").int_at("items.size")
    expect saved == 2 or (saved == 0 and reply.end is not :status(204))
    expect ["EP1", "EP2"].all(id => totals_of(id) == (saved / 2, saved / 2))

    // An office that got no reply can't tell what was saved, so it posts the batch again.
    expect send_as(as_office("US"), :citations(batch)).status() == 204
    expect ["EP1", "EP2"].all(id => totals_of(id) == (1, 1))
  })
}

// Sends a post while the server crashes or its disk fails. Before it, EP2 holds a family of three
// together, EP4 and each US filing stand alone, and EP10 would join EP4 to US3 if it were
// published.
fn send_under_faults(post: Post) {
  with_server(() => {
    var before = Model {}
    play(
      :filings(
        ["EP1", "EP2", "EP3", "EP4"].map(id => filing(id)) + [filing("EP10", published: none)]
      ),
      edit before,
    )
    play(:filings(["US1", "US2", "US3"].map(id => filing(id))), edit before)
    play(:links([link("EP1", "EP2"), link("EP2", "EP3")]), edit before)
    play(:links([link("EP10", "EP4"), link("EP10", "US3")]), edit before)
    for cited in ["EP2", "EP3", "EP4", "EP10"] {
      play(:citations(["US1", "US2", "US3"].map(id => citation(id, cited, recently))), edit before)
    }

    var after = copy before
    after.apply(post)
    reply = simulate(() => send(post))
    is_saved = stands_posted(after)
    expect is_saved or reply.end is not :status(204)
    compare_with(if is_saved { after } else { before })

    // The office posts it again. A restart then has to rebuild every index from what was synced.
    expect send(post).status() == 204
    power_loss()
    start([])
    compare_with(after)
  })
}

test "whatever fails, a merge is saved with all that follows from it, or not at all" {
  set_time_limit(5m)
  send_under_faults(:links([link("US1", "US2"), link("US3", "EP3")]))
}

test "whatever fails, a split is saved with all that follows from it, or not at all" {
  set_time_limit(5m)
  send_under_faults(:withdrawn_links([link("EP1", "EP2"), link("EP2", "EP3")]))
}

test "whatever fails, a filing is taken back with all that follows from it, or not at all" {
  set_time_limit(5m)
  send_under_faults(:filings([filing("EP2", published: none)]))
}

test "whatever fails, a batch that publishes, sells and takes back is saved whole or not at all" {
  set_time_limit(5m)
  sold = filing("EP3", transfers: [transfer("2025-01-01", ["Owner of US1"])])
  send_under_faults(:filings([filing("EP10"), sold, filing("EP1", published: none)]))
}

// One office, which has sent each kind of request. Only its unpublished filing bears `name`.
fn set_up_office(name: Str) -> Customer {
  code = if name == access_test.names[0] { "EP" } else { "US" }
  (secret, first, second) = ("{code}{name.upper_ascii()}", "{code}1", "{code}2")
  transfers = [transfer("2015-01-01", ["Acme"]), transfer("2016-01-01", ["Bolt"])]
  post_filings([
    filing(secret, published: none, owners: [name], transfers: transfers),
    filing(first),
    filing(second),
  ])
  for id in [secret, first] {
    post_link(id, second)
    withdraw_link(id, second)
    post_citations([citation(id, second), citation(id, second, source: "applicant")])
    withdraw_citations([citation(id, second, source: "applicant")])
  }

  post_link(secret, first)
  for path in ["", "/links", "/citations"] {
    expect as_office(code).get("/office/filings/{secret}{path}").status() == 200
  }

  expect office_search("for={secret}&field=H04&before=2021-01-01", code).status() == 200
  Customer { people: [as_office(code)] }
}

test "each office route keeps offices apart" {
  set_time_limit(5m)
  access_test.run(with_server, set_up_office, [
    :shared("/filings/*"),
    :shared("/families/*"),
    :shared("/rankings"),
    :shared("/revivals"),
    :shared("/prior-art"),
    :shared_reply("GET /office/prior-art"),  // It lists every office's published families.
  ])
}

// This sends thousands of generated requests, and fails if one breaks a rule or gets a 500.
test "no sequence of requests breaks a rule" (seed: request_search.Seed) {
  set_time_limit(5m)
  request_search.run(with_server, seed, set_up_office)
}

// The model knows only what stands posted, and skips what's unpublished. So this also shows that
// neither the order of the posts nor an unpublished filing makes any difference.
test "readers see what a plain model works out from scratch" (seed: u64) {
  set_time_limit(5m)
  with_server(() => {
    var rng = random.new(seed), model = Model {}
    for step in 1..=60 {
      play(random_post(edit rng, model), edit model)
      if step % 20 == 0 { compare_with(model) }
    }
  })
}

test "a batch of citations is refused just when a plain model says, and for its reason" (
  seed: u64,
) {
  set_time_limit(5m)
  with_server(() => {
    var rng = random.new(seed), model = Model {}
    for _ in 0..40 {
      play(random_post(edit rng, model), edit model)
      (code, batch) = random_doubtful_citations(edit rng)
      compare_citations(code, batch, edit model)
    }

    compare_with(model)
  })
}

test "revivals are those of a plain model, in each field and as of each date" (seed: u64) {
  set_time_limit(5m)
  with_server(() => {
    var rng = random.new(seed), model = Model {}
    for post in random_bursts(edit rng) { play(post, edit model) }
    compare_with(model)
  })
}

test "a search gives what a plain model does, or its refusal" (seed: u64) {
  set_time_limit(5m)
  with_server(() => {
    var rng = random.new(seed), model = Model {}
    for step in 1..=60 {
      play(random_post_to_search(edit rng, model), edit model)
      if step % 10 != 0 { continue }
      for by in ["examiners", "anyone"] {
        view = model.view(by)
        for _ in 0..10 { compare_search(view, by, random_search(edit rng)) }
      }
    }
  })
}

test "an office's search gives what a plain model does, or its refusal" (seed: u64) {
  set_time_limit(5m)
  with_server(() => {
    var rng = random.new(seed), model = Model {}
    for post in random_relatives(edit rng) { play(post, edit model) }
    for _ in 0..4 {
      for by in ["examiners", "anyone"] {
        view = model.view(by)
        for _ in 0..15 { compare_search(view, by, random_office_search(edit rng)) }
      }

      for _ in 0..10 { play(random_post_to_search(edit rng, model), edit model) }
    }
  })
}
