// Runs the built server on a family that's cited 70,000 times by filings with the longest names.
import exec
import time { Date }
import web
import ./driver {
  Citation, Filing, Link, check, client, other_token, plain_filing, post_all, start, status_of_post,
  token,
}

const citing_count = 20
const days = 3_500

// Each step takes about a second, and took 100 s or more when names were read for each citation.
fn timed<E>(name: Str, step: fn() fails E) {
  began = Clock.monotonic()
  step()
  took = Clock.monotonic() - began
  Console.print("{name}: {took}")
  if took > 30s { panic("{name} took over 30 s") }
}

fn expect_family(api: web.Client, family: Str) {
  check(api, "/families/EP2", "\"family\":\"{family}\"")
  check(api, "/families/EP2", "\"examiners\":\{\"cited_by\":{citing_count},")
}

fn main() {
  var server = start()
  (ep, us) = (client(token), client(other_token))
  (first, link) = (plain_filing("EP1", filed: "2004-01-01"), Link { filing: "EP2", other: "EP1" })
  post_all(ep, "filings", [first, plain_filing("EP2")])

  owners = List.filled_by(100, n => "{n + 1}{"ά".repeat(140)}")
  post_all(us, "filings", List.filled_by(citing_count, n => Filing {
    ..plain_filing("US{n}"),
    owners,
  }))

  timed(
    "the citations",
    () => post_all(us, "citations", List.filled_by(citing_count * days, n => Citation {
      citing: "US{n / days}",
      cited: "EP2",
      date: Date.from_day_number(15_000 + n % days).text(),
      source: "examiner",
    })),
  )

  timed("a merge", () => post_all(ep, "links", [link]))
  expect_family(ep, "EP1")
  timed("a split", () => {
    if status_of_post(ep, "/office/links/withdraw", "links", [link]) != 204 {
      panic("it was refused")
    }
  })

  expect_family(ep, "EP2")
  post_all(ep, "links", [link])
  timed("taking back", () => post_all(ep, "filings", [Filing { ..first, published: none }]))
  _ = exec.stop(server, :kill, 0s)
  timed("a restart", () => { server = start() })
  expect_family(ep, "EP2")
  if exec.stop(server, :term, 10s) is not :exited(0) { panic("the server didn't stop cleanly") }
}
