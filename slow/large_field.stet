// Searches a field of 800,000 families. It takes a few minutes, so the gate doesn't run it.
// README.md says how to.
import exec
import web
import /test/driver { Filing, check, client, plain_filing, post_all, start, token }

const family_count = 800_000

fn time_page(api: web.Client, name: Str, path: Url) {
  began = Clock.monotonic()
  check(api, path, `"next":"1"`)
  Console.print("{name}: {Clock.monotonic() - began}")
}

fn main() {
  var server = start()
  ep = client(token)
  post_all(ep, "filings", List.filled_by(family_count, n => plain_filing("EP{n}")))
  post_all(ep, "filings", [
    Filing { ..plain_filing("EPNEW", filed: "2020-01-01"), published: none },
  ])

  time_page(ep, "a search", "/prior-art?before=2020-01-01&field=H04L&limit=1")
  time_page(ep, "an office's search", "/office/prior-art?for=EPNEW&field=H04L&limit=1")
  if exec.stop(server, :term, 10s) is not :exited(0) { panic("the server didn't stop cleanly") }
}
