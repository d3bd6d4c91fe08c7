// Merges and splits a family that 250,000 others cite, while another office posts and the public
// reads. It takes a few minutes, so the gate doesn't run it. README.md says how to.
import exec
import tasks
import web
import /test/driver {
  Citation, Link, check, client, other_token, plain_filing, post_all, start, status_of_post, token,
}

const citing_count = 250_000

// Sends EP's link to this path, and two seconds later a read and two of US's posts.
fn post_link_amid_others(ep: web.Client, us: web.Client, path: Url, family: Str, was: Str) {
  began = Clock.monotonic()
  (linked, accepted, refused, _) = tasks.all(
    () => status_of_post(ep, path, "links", [Link { filing: "EPB", other: "EPA" }]),
    () => post_soon(us, "US1"),
    () => post_soon(us, "EP1"),
    () => {
      _ = tasks.sleep(2s)
      check(us, "/filings/EPB", "\"family\":\"{was}\"")
    },
  )

  Console.print("{linked}, {accepted} and {refused} in {Clock.monotonic() - began}")
  if (linked, accepted, refused) != (204, 204, 403) { panic("a post didn't get its usual answer") }
  check(ep, "/filings/EPB", "\"family\":\"{family}\"")
  check(ep, "/families/EPB", "\"cited_by\":{citing_count},")
}

fn post_soon(api: web.Client, id: Str) -> Int {
  _ = tasks.sleep(2s)
  status_of_post(api, "/office/filings", "filings", [plain_filing(id)])
}

fn main() {
  var server = start()
  (ep, us) = (client(token), client(other_token))
  post_all(ep, "filings", [plain_filing("EPA", filed: "2004-01-01"), plain_filing("EPB")])
  post_all(ep, "filings", List.filled_by(citing_count, n => plain_filing("EP{n}")))
  post_all(ep, "citations", List.filled_by(citing_count, n => Citation {
    citing: "EP{n}",
    cited: "EPB",
    date: "2025-01-01",
    source: "examiner",
  }))

  post_link_amid_others(ep, us, "/office/links", family: "EPA", was: "EPB")
  post_link_amid_others(ep, us, "/office/links/withdraw", family: "EPB", was: "EPA")
  if exec.stop(server, :term, 10s) is not :exited(0) { panic("the server didn't stop cleanly") }
}
