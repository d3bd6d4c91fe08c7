// Asks for each list that's worked out whole, in a field of 1,500,000 families. It takes about
// seven minutes, so the gate doesn't run it. README.md says how to.
import web
import /test/driver { Citation, Filing, client, plain_filing, post_all, start, stop_cleanly, timed }

const family_count = 1_500_000
const citing_ids: List<Text> = ["EPA", "EPB", "EPC"]

// The longest ids take the most memory.
fn id_of(n: Int) -> Text { "EP{n.zero_pad(30)}" }

// Whether the list's first page came, and has more to follow.
fn gets_page(api: web.Client, name: Str, path: Url) -> Bool {
  :response(response) =
    timed(name, () => api.send(path, web.Request {})) else panic("a read got no reply")
  if response.status != 200 { Console.print("{name} got {response.status}") }
  response.status == 200 and response.body.contains(`"next":"1"`)
}

fn main() {
  server = start()
  ep = client("EP")
  post_all(ep, "filings", List.filled_by(family_count, n => plain_filing(id_of(n))))
  post_all(ep, "filings", citing_ids.map(id => plain_filing(id)))
  post_all(ep, "filings", [
    Filing { ..plain_filing("EPNEW", filed: "2020-01-01"), published: none },
  ])

  // So each family is a revival, and is cited together with each other.
  for citing in citing_ids {
    post_all(ep, "citations", List.filled_by(family_count, n => Citation {
      citing,
      cited: id_of(n),
      date: "2025-01-01",
      source: "examiner",
    }))
  }

  known = id_of(0)
  came = [
    gets_page(ep, "a search", "/prior-art?before=2020-01-01&field=H04L&limit=1"),
    gets_page(ep, "a search by known", "/prior-art?before=2020-01-01&known={known}&limit=1"),
    gets_page(ep, "an office's search", "/office/prior-art?for=EPNEW&field=H04L&limit=1"),
    gets_page(ep, "an office's by known", "/office/prior-art?for=EPNEW&known={known}&limit=1"),
    gets_page(ep, "cited together", "/families/{known}/cited-with?limit=1"),
    gets_page(ep, "revivals", "/revivals?as_of=2026-01-01&limit=1"),
  ]

  if came.has(false) { panic("a list was refused") }
  stop_cleanly(server, time_limit: 1m)
}
