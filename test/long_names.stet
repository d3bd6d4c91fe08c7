// Runs the built server on a family that's cited 70,000 times by filings with the longest names.
import exec
import time { Date }
import web
import ./driver {
  Citation, Filing, Link, check, client, plain_filing, post_all, start, status_of_post,
  stop_cleanly, timed,
}

const citing_count = 20
const days = 3_500

// Each step takes about a second, and took 100 s or more when names were read for each citation.
const step_limit = 30s

fn expect_family(api: web.Client, family: Str) {
  check(api, "/families/EP2", "\"family\":\"{family}\"")
  check(api, "/families/EP2", "\"examiners\":\{\"cited_by\":{citing_count},")
}

fn main() {
  var server = start()
  (ep, us) = (client("EP"), client("US"))
  (first, link) = (plain_filing("EP1", filed: "2004-01-01"), Link { filing: "EP2", other: "EP1" })
  post_all(ep, "filings", [first, plain_filing("EP2")])

  owners = List.filled_by(100, n => "{n + 1}{"ά".repeat(140)}")
  post_all(us, "filings", List.filled_by(citing_count, n => Filing {
    ..plain_filing("US{n}"),
    owners,
  }))

  timed(
    "the citations",
    step_limit,
    () => post_all(us, "citations", List.filled_by(citing_count * days, n => Citation {
      citing: "US{n / days}",
      cited: "EP2",
      date: Date.from_day_number(15_000 + n % days).text(),
      source: "examiner",
    })),
  )

  timed("a merge", step_limit, () => post_all(ep, "links", [link]))
  expect_family(ep, "EP1")
  timed("a split", step_limit, () => {
    if status_of_post(ep, "/office/links/withdraw", "links", [link]) != 204 {
      panic("it was refused")
    }
  })

  expect_family(ep, "EP2")
  post_all(ep, "links", [link])
  timed("taking back", step_limit, () => post_all(ep, "filings", [
    Filing { ..first, published: none },
  ]))
  _ = exec.stop(server, :kill, 0s)
  timed("a restart", step_limit, () => { server = start() })
  expect_family(ep, "EP2")
  stop_cleanly(server)
}
