// Merges and splits a family that 250,000 others cite, while another office posts and the public
// reads. It takes a few minutes, so the gate doesn't run it. README.md says how to.
import tasks
import web
import /test/driver {
  Citation, Link, check, client, plain_filing, post_all, start, status_of_post, stop_cleanly, timed,
}

const citing_count = 250_000

// Sends EP's link to this path, and two seconds later a read and two of US's posts.
fn post_link_amid_others(ep: web.Client, us: web.Client, path: Url, family: Str, was: Str) {
  (linked, accepted, refused, _) = timed(
    "from {was} to {family}",
    () => tasks.all(
      () => status_of_post(ep, path, "links", [Link { filing: "EPB", other: "EPA" }]),
      () => post_soon(us, "US1"),
      () => post_soon(us, "EP1"),
      () => {
        _ = tasks.sleep(2s)
        check(us, "/filings/EPB", "\"family\":\"{was}\"")
      },
    ),
  )

  if (linked, accepted, refused) != (204, 204, 403) {
    panic("the posts got {linked}, {accepted} and {refused}")
  }

  check(ep, "/filings/EPB", "\"family\":\"{family}\"")
  check(ep, "/families/EPB", "\"cited_by\":{citing_count},")
}

fn post_soon(api: web.Client, id: Str) -> Int {
  _ = tasks.sleep(2s)
  status_of_post(api, "/office/filings", "filings", [plain_filing(id)])
}

fn main() {
  server = start()
  (ep, us) = (client("EP"), client("US"))
  post_all(ep, "filings", [plain_filing("EPA", filed: "2004-01-01"), plain_filing("EPB")])
  post_all(ep, "filings", List.filled_by(citing_count, n => plain_filing("EP{n}")))
  post_all(ep, "citations", List.filled_by(citing_count, n => Citation {
    citing: "EP{n}",
    cited: "EPB",
    date: "2025-01-01",
    source: "examiner",
  }))

  post_link_amid_others(ep, us, "/office/links", family: "EPA", was: "EPB")
  post_link_amid_others(ep, us, "/office/links/withdraw", family: "EPB", was: "EPA")
  stop_cleanly(server)
}
