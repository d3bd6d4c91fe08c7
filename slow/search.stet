// Times the widest searches for prior art, with 200,000 filings and a million citations. It takes
// a few minutes, so the gate doesn't run it. README.md says how to.
import random
import web
import /test/driver { Citation, Filing, Link, check, client, post_all, start, stop_cleanly, timed }

const filing_count = 200_000
const known_count = 20
const sections: List<Text> = ["A", "B", "C", "D", "E", "F", "G", "H"]

// Each filing is a family of its own, in one of 21 years and 800 fields.
fn random_filing(edit rng: random.Rng, n: Int) -> Filing {
  year = 2000 + rng.below(21)
  Filing {
    id: "EP{n}",
    title: "Title of EP{n}",
    field: "{sections[rng.below(sections.size)]}04L{rng.below(100)}",
    filed: "{year}-01-01",
    published: "{year + 1}-07-01",
    owners: ["Owner {n}"],
  }
}

// Each filing cites one of the known ones and four others, so a search has to read every citation.
fn random_citation(edit rng: random.Rng, n: Int) -> Citation {
  Citation {
    citing: "EP{n / 5}",
    cited: "EP{rng.below(if n % 5 == 0 { known_count } else { filing_count })}",
    date: "2025-01-01",
    source: "examiner",
  }
}

fn time_page(ep: web.Client, name: Str, path: Url, expected: Str) {
  timed(name, 2s, () => check(ep, path, expected))
}

// Times it in public, and then for the office's unpublished filing.
fn time_search(ep: web.Client, name: Str, fields: [Text], known: [Text]) {
  (field_list, known_list) = (fields.join(","), known.join(","))
  public: Url = if known.is_empty() {
    "/prior-art?before=2030-01-01&limit=1000&from=150000&field={field_list}"
  } else {
    "/prior-art?before=2030-01-01&limit=1000&from=150000&field={field_list}&known={known_list}"
  }

  own: Url = if known.is_empty() {
    "/office/prior-art?for=EPNEW&limit=1000&from=150000&field={field_list}"
  } else {
    "/office/prior-art?for=EPNEW&limit=1000&from=150000&field={field_list}&known={known_list}"
  }

  time_page(ep, name, public, `"next":"151000"`)
  time_page(ep, "{name}, for an office", own, `"next":"151000"`)
}

// Links the unpublished filing to each of the others, so that they're all its relatives.
fn time_most_relatives(ep: web.Client) {
  post_all(ep, "links", List.filled_by(filing_count, n => Link { filing: "EPNEW", other: "EP{n}" }))

  path: Url = "/office/prior-art?for=EPNEW&before=2030-01-01&field={sections.join(",")}"
  time_page(ep, "every field, and every filing a relative", path, `"items":[]`)
}

fn main() {
  server = start()
  ep = client("EP", timeout: 10s)
  var rng = random.new(1)
  post_all(ep, "filings", List.filled_by(filing_count, n => random_filing(edit rng, n)))
  post_all(ep, "citations", List.filled_by(5 * filing_count, n => random_citation(edit rng, n)))
  pending = Filing {
    ..random_filing(edit rng, 0),
    id: "EPNEW",
    filed: "2025-01-01",
    published: none,
  }

  post_all(ep, "filings", [pending])

  time_search(ep, "every field", sections, [])
  time_search(
    ep,
    "fields that overlap",
    sections + sections.map(it => "{it}04") + sections[..4],
    [],
  )
  time_search(ep, "every field, and known", sections, List.filled_by(known_count, n => "EP{n}"))
  time_most_relatives(ep)
  stop_cleanly(server)
}
