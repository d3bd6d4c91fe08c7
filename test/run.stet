// Runs the built server on real sockets and files: the largest batches, a merge of a much cited
// family, a crash, a filing with many relatives, and the longest history of owners. Tests of
// behavior, races and failures go in src/scenes/.
import exec
import time { Date }
import web
import ./driver { Citation, Filing, Link, Transfer, check, client, post_all, start, stop_cleanly }

const filing_count = 20_000
const request_limit = 10s

fn filing(n: Int) -> Filing {
  Filing {
    id: "EP{n}",
    title: "t".repeat(2_000),
    field: "H04L",
    filed: if n < 3 { "2000-01-01" } else { "2020-01-01" },
    published: "2021-01-01",
    owners: ["Owner {n}"],
  }
}

fn day(n: Int) -> Text { Date.from_day_number(n - 100_000).text() }

// US cites EP3 from a filing that has about as many transfers as a post can hold.
fn take_back_despite_a_long_history(ep: web.Client, us: web.Client) {
  transfers = List.filled_by(100_000, n => Transfer { date: day(n), owners: ["A"] })
  post_all(us, "filings", [Filing { ..filing(0), id: "US1", filed: day(0), transfers }])
  post_all(us, "citations", List.filled_by(filing_count, n => Citation {
    citing: "US1",
    cited: "EP3",
    date: day(n),
    source: "examiner",
  }))

  check(ep, "/families/EP3", `"examiners":{"cited_by":1,`)
  post_all(ep, "filings", [Filing { ..filing(3), published: none }])
  check(ep, "/families/EP4", `"filings":["EP4"],"examiners":{"cited_by":0,`)
}

// An unpublished filing is linked to each of the citing filings, which leaves one family to list.
fn search_with_many_relatives(ep: web.Client) {
  post_all(ep, "filings", [
    Filing { ..filing(3), id: "EPNEW", filed: "2024-01-01", published: none },
  ])
  post_all(ep, "links", List.filled_by(filing_count, n => Link {
    filing: "EPNEW",
    other: "EP{n + 3}",
  }))

  check(
    ep,
    "/office/prior-art?for=EPNEW&field=H",
    `{"items":[],"next":null,"before":"2020-01-01","dated_by":"EP10","not_followed":[]}`,
  )
  check(
    ep,
    "/office/prior-art?for=EPNEW&field=H&before=2022-01-01&limit=1",
    `"document":"EP0","published":"2021-01-01","together":null}],"next":null`,
  )
}

fn main() {
  var server = start()
  (ep, us) = (client("EP", request_limit), client("US", request_limit))

  // EP0, EP1 and EP2 are old, and each of the rest cites the last two of them.
  post_all(ep, "filings", List.filled_by(filing_count + 3, n => filing(n)))
  for cited in ["EP1", "EP2"] {
    citations = List.filled_by(filing_count, n => Citation {
      citing: "EP{n + 3}",
      cited,
      date: "2025-01-01",
      source: "examiner",
    })

    post_all(ep, "citations", citations)
  }

  check(ep, "/families/EP1/cited-with", `"together":20000`)
  check(ep, "/prior-art?before=2022-01-01&known=EP1", `"together":20000`)

  // The citing filings merge in twos, and then one link moves all that cite EP1 and EP2.
  post_all(ep, "links", List.filled_by(filing_count / 2, n => Link {
    filing: "EP{2 * n + 3}",
    other: "EP{2 * n + 4}",
  }))

  post_all(ep, "links", [
    Link { filing: "EP1", other: "EP0" },
    Link { filing: "EP2", other: "EP0" },
  ])

  _ = exec.stop(server, :kill, 0s)
  server = start()
  check(ep, "/families/EP2", `"examiners":{"cited_by":10000,"rank":1,"out_of":1,`)
  check(ep, "/rankings?year=2020&field=H04L&limit=1000", `"out_of":10000`)
  check(ep, "/revivals?as_of=2026-01-01", `"recent":10000`)
  check(ep, "/prior-art?before=2022-01-01&field=H&limit=1000&from=9000", `"next":"10000"`)
  search_with_many_relatives(ep)
  take_back_despite_a_long_history(ep, us)
  stop_cleanly(server)
}
