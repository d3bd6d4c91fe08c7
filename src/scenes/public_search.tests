// The search for prior art that anyone may run.
import server/scenarios { start }
import /src/main { with_server }
import ./helpers/lookups { found_by, found_together, refusal_of, search }
import ./helpers/records { citation, filing, transfer }
import ./helpers/replies { column, fields_in }
import ./helpers/requests { post_citations, post_filings, post_link, send_all, withdraw_link }

with scenarios

// US1 was filed after its relative EP1, in another field, but was published first.
fn post_prior_art() {
  post_filings([
    filing("EP1", "2005-03-01", "2006-09-06"),
    filing("US1", "2006-02-27", "2006-08-31", field: "G06F"),
    filing("EP2", "2005-06-01", "2006-12-06"),
    filing("EP3", "2005-09-01", "2010-01-15"),
    filing("EP4", "2008-01-10", "2009-07-15", field: "H04W"),
    filing("EP5", "2008-02-01", "2009-08-05", field: "H04W"),
    filing("EP6", "2007-04-02", "2008-10-08", field: "G06F"),
    filing("US9", "2010-06-01", "2011-12-01", field: "A61K"),
  ])
  post_filings(
    List.filled_by(4, n => filing("US{11 + n}", "2020-05-04", "2021-11-04", field: "E05B"))
  )
  post_link("US1", "EP1")

  date = "2022-01-10"
  post_citations(["EP1", "US1", "EP2", "EP4", "EP6"].map(id => citation("US11", id, date)))
  post_citations(["EP1", "EP3", "EP6"].map(id => citation("US12", id, date)))
  post_citations(["US1", "EP2"].map(id => citation("US13", id, date)))
  post_citations(["US13", "US14"].map(id => citation(id, "EP5", date, "applicant")))
}

fn repeated(entry: Str, times: Size) -> Text { List.filled_by(times, _ => entry).join(",") }

test "a search lists what was published before its date, by standing in its own year and field" {
  with_server(() => {
    post_prior_art()
    reply = search("before=2010-01-15&field=H04")
    expect column(reply, "family") == "EP1 EP4 EP2 EP5"
    expect column(reply, "percentile") == "66.6 50.0 33.3 0.0"
    expect reply.json_at("items.0")
      == `{"family":"EP1","title":"Title of EP1","year":2005,"field":"H04L",`
        + `"cited_by":3,"rank":1,"out_of":3,"percentile":66.6,"times_average":1.50,`
        + `"document":"US1","published":"2006-08-31","together":null}`
    expect found_by("before=2010-01-15&field=H04&by=anyone") == "EP1 EP5 EP2 EP4"
    expect found_by("before=2010-01-16&field=H04") == "EP1 EP4 EP2 EP3 EP5"

    var from = ""
    for families in ["EP1 EP4", "EP2 EP3", "EP5"] {
      page = search("before=2010-01-16&field=H04&limit=2&from={from}")
      expect column(page, "family") == families and page.text_at("before") == "2010-01-16"
      from = fields_in(page, "next")
    }

    expect from == "null"
  })
}

test "any of a family's filings can put it before a search's date, or in its fields" {
  with_server(() => {
    post_prior_art()
    early = search("before=2006-09-01&field=H04L")
    expect column(early, "family") == "EP1" and column(early, "document") == "US1"
    expect search("before=2006-08-31&field=H04L").body
      == `{"items":[],"next":null,"before":"2006-08-31"}`

    computing = search("before=2011-01-01&field=G06F")
    expect column(computing, "family") == "EP1 EP6" and column(computing, "field") == "H04L G06F"
    expect found_by("before=2011-01-01&field=G,H04W,G06F") == "EP1 EP4 EP6 EP5"
    expect found_by("before=2011-01-01&field=H04LX") == ""
    expect found_by("before=9999-12-31&field=A") == "US9"
    expect found_by("before=0001-01-01&field=A") == ""
  })
}

test "of the filings that were published on a family's first day, the lowest id is its document" {
  with_server(() => {
    post_filings([filing("US1", filed: "2009-01-01"), filing("EP2"), filing("EP10")])
    for id in ["EP2", "EP10"] { post_link(id, "US1") }
    reply = search("before=2020-01-02&field=H")
    expect column(reply, "family") == "US1" and column(reply, "document") == "EP10"
  })
}

test "families whose percentiles are shown as equal are in order of how much they're cited" {
  with_server(() => {
    // One in each year is uncited. So the rest are above 2.77% in 2010, and above 2.70% in 2011.
    older = List.filled_by(36, n => filing("EP{n}", filed: "2010-01-01"))
    newer = List.filled_by(37, n => filing("EP{100 + n}", filed: "2011-01-01"))
    _ = send_all([
      :filings(older + newer),
      :filings(["US1", "US2"].map(id => filing(id, filed: "2012-01-01"))),
      :citations((older[1..] + newer[1..]).map(it => citation("US1", it.id))),
      :citations(newer[1..].map(it => citation("US2", it.id))),
    ])

    reply = search("before=2021-01-01&field=H&from=35&limit=2")
    expect column(reply, "family") == "EP136 EP1" and column(reply, "percentile") == "2.7 2.7"
  })
}

test "a search by known references lists what's most often cited with any of them" {
  with_server(() => {
    post_prior_art()
    query = "before=2011-01-01&known=EP1,EP2"
    expect found_together(query) == "EP6 EP4 EP3: 2 1 1"
    expect search("before=2011-01-01&known=EP1,US1,EP2").body == search(query).body
    expect search("{query},{repeated("EP2", 18)}").body == search(query).body
    expect found_together("{query}&field=H04") == "EP4 EP3: 1 1"
    expect found_together("{query}&by=anyone") == "EP6 EP5 EP3 EP4: 2 1 1 1"
    expect found_together("before=2009-07-15&known=EP1,EP2") == "EP6: 2"
    expect found_by("before=2011-01-01&known=US9") == ""
  })
}

test "a search for a filing leaves out its family, and goes by that family's earliest filing date" {
  with_server(() => {
    post_prior_art()
    expect search("for=US9&field=H04").text_at("before") == "2010-06-01"
    expect found_by("for=US9&field=H04") == "EP1 EP4 EP2 EP3 EP5"
    expect search("for=US1&field=H04").body == `{"items":[],"next":null,"before":"2005-03-01"}`
    expect found_by("for=US1&field=H04&before=2007-01-01") == "EP2"
    expect found_together("for=EP4&before=2011-01-01&field=H&known=EP1,EP2") == "EP3: 1"

    // The examined family's own citations count, and it may be one of the known.
    expect found_together("for=US12&known=EP3") == "EP1 EP6: 1 1"
    expect found_together("for=EP3&known=EP3") == ": "
    expect found_together("for=EP3&known=EP3&before=2011-01-01") == "EP1 EP6: 1 1"
  })
}

test "an earlier relative changes a search only once it's published" {
  with_server(() => {
    post_prior_art()
    queries = ["for=US9&field=H04", "for=JP1&field=H04", "before=2011-01-01&known=EP1,JP1"]
    bodies = queries.map(query => search(query).body)

    post_filings([filing("JP1", filed: "2009-08-01", published: none)])
    post_link("US9", "JP1")
    expect queries.map(query => search(query).body) == bodies
    expect refusal_of(queries[1]) == "404 not_found for"
    expect refusal_of(queries[2]) == "404 not_found known[1]"

    post_filings([filing("JP1", "2009-08-01", "2011-02-10")])
    expect search(queries[0]).text_at("before") == "2009-08-01"
    expect found_by(queries[0]) == "EP1 EP4 EP2"
  })
}

test "a search follows a late split, merge or sale" {
  with_server(() => {
    post_prior_art()
    withdraw_link("US1", "EP1")
    expect found_by("before=2006-09-01&field=H04L") == ""
    expect found_by("before=2006-09-01&field=G06F") == "US1"

    post_link("US12", "US11")
    query = "before=2011-01-01&known=EP1,EP2"
    expect found_together(query) == "US1 EP4 EP3 EP6: 2 1 1 1"
    start([])
    expect found_together(query) == "US1 EP4 EP3 EP6: 2 1 1 1"

    sale = transfer("2021-01-01", ["Owner of US11", "Owner of US12"])
    post_filings([filing("EP6", "2007-04-02", "2008-10-08", field: "G06F", transfers: [sale])])
    expect found_together(query) == "US1 EP4 EP3: 2 1 1"
  })
}

test "a search with a missing or malformed value is refused, and told which" {
  with_server(() => {
    for query in ["", "field=H04", "before=2011-02-30&field=H04", "before=&field=H04"] {
      expect refusal_of(query) == "400 bad_request before"
    }

    for fields in [
      "",
      "H04,",
      ",H04",
      "H04,,G",
      "h04",
      "H04,%20G",
      "%FF",
      "H".repeat(17),
      repeated("H", 21),
    ] {
      expect refusal_of("before=2011-01-01&field={fields}") == "400 bad_request field"
    }

    for ids in ["", "EP1,", "EP1,ep2", "EP", repeated("EP1", 21)] {
      expect refusal_of("before=2011-01-01&field=H&known={ids}") == "400 bad_request known"
    }

    for id in ["", "ep1", "EP1,EP2"] {
      expect refusal_of("for={id}&field=H04") == "400 bad_request for"
    }

    expect refusal_of("for=JP2&field=h04") == "400 bad_request field"
    expect refusal_of("known=x&field=x&for=x&before=x") == "400 bad_request before"
    expect refusal_of("known=x&field=x&for=x") == "400 bad_request for"
    expect refusal_of("known=x&field=x") == "400 bad_request before"
    expect refusal_of("known=x&field=x&for=JP2") == "400 bad_request field"
    expect refusal_of("for=JP2") == "400 bad_request field"
    expect refusal_of("for=JP2&before=&field=H04") == "400 bad_request before"
    expect refusal_of("before=2011-01-01&known={repeated("EP1", 21)}") == "400 bad_request known"
    expect refusal_of("before=2011-01-01&field=&known=EP1") == "400 bad_request field"
    expect refusal_of("before=2011-01-01") == "400 bad_request field"
    expect refusal_of("before=2011-01-01&field=H&by=rivals") == "400 bad_request by"
    expect refusal_of("before=2011-01-01&field=H&limit=1001") == "400 bad_request limit"
    expect found_by("before=2011-01-01&field={repeated("H", 20)}") == ""
  })
}

test "a search is told the first of its ids that isn't a published filing" {
  with_server(() => {
    post_filings([filing("EP1"), filing("EP2", published: none)])
    expect refusal_of("before=2011-01-01&known=EP1,EP2,EP3") == "404 not_found known[1]"
    expect refusal_of("before=2011-01-01&known=EP1,EP1,EP3") == "404 not_found known[2]"
    expect refusal_of("for=JP2&known=JP3") == "404 not_found for"
    expect refusal_of("for=EP2&before=2011-01-01&field=H") == "404 not_found for"
    expect refusal_of("for=EP1&known=JP3") == "404 not_found known[0]"
    expect refusal_of("before=2011-01-01&known=EP3,ep1") == "400 bad_request known"
  })
}
