// Plays histories of posts on both the server and the plain model, and compares the two.
import json
import random
import server/scenarios { Reply, TestClient, anonymous }
import ../../model {
  Model, ModelCitation, ModelFiling, ModelLink, ModelSearch, ModelTransfer, Post, View,
}
import ./records { link }
import ./requests { as_office, get, office_of, send_as }

// There are few of each thing, so that random posts often meet.
const ids: List<Text> = ["EP1", "EP10", "EP2", "EP3", "EP4", "US1", "US2", "US3", "US4", "US5"]
const dates: List<Text> = ["2020-03-01", "2025-03-01", "2025-03-02", "2026-01-01", "2027-03-01"]
const fields: List<Text> = ["H04", "H04L"]

const owners: List<Text> = [
  "Acme", " ACME", "A.c-mé", "Bolt", "Cog", "Dyn", "Eon", "Fox", "Gem", "Hub",
]

fn pick(edit rng: random.Rng, choices: [Text]) -> Text { choices[rng.below(choices.size)] }

fn random_owners(edit rng: random.Rng) -> List<Text> {
  count = [1, 1, 1, 2, 3][rng.below(5)]
  List.filled_by(count, _ => pick(edit rng, owners))
}

fn random_filing(edit rng: random.Rng, id: Str) -> ModelFiling {
  sale_dates = dates.filter(_ => rng.below(5) == 0)
  ModelFiling {
    id,
    title: "Title {rng.below(100)} of {id}",
    field: pick(edit rng, fields),
    filed: pick(edit rng, ["2010-01-01", "2017-03-01", "2017-03-02"]),
    published: if rng.below(6) > 0 { "2020-01-01" } else { none },
    owners: random_owners(edit rng),
    transfers: sale_dates.map(date => ModelTransfer { date, owners: random_owners(edit rng) }),
  }
}

// A post that the server has to accept. It may repeat a record, or withdraw one that isn't there.
pub fn random_post(edit rng: random.Rng, model: Model) -> Post {
  id = pick(edit rng, ids)
  own = ids.filter(other => other.starts_with(id.first_bytes(2)))
  posted = own.filter(other => model.filings.has(other))
  if not posted.has(id) or rng.below(5) == 0 {
    others = own.filter(_ => rng.below(4) == 0)
    return :filings(([id] + others).map(each_id => random_filing(edit rng, each_id)))
  }

  links = List.filled_by([1, 1, 2][rng.below(3)], _ => ModelLink {
    filing: pick(edit rng, posted),
    other: pick(edit rng, ids),
  })

  citations = List.filled_by(4, _ => ModelCitation {
    citing: pick(edit rng, posted),
    cited: pick(edit rng, ids),
    date: pick(edit rng, dates),
    source: pick(edit rng, ["examiner", "applicant"]),
  })

  match rng.below(8) {
    0 => :links(links)
    1 => :withdrawn_links(
      links + model.links.filter(it => own.has(it.filing) and rng.below(2) == 0)
    )
    2 => :withdrawn_citations(
      citations + model.citations.filter(it => own.has(it.citing) and rng.below(10) == 0)
    )
    else => :citations(citations)
  }
}

// Posts a batch of citations that may have several faults, and expects the model's answer. Many of
// its dates are within a day of a filing's.
pub fn play_doubtful_citations(edit rng: random.Rng, edit model: Model) {
  code = pick(edit rng, ["EP", "US"])
  own = ids.filter(id => id.starts_with(code))
  near: List<Text> = [
    "1926-01-10", "2009-12-31", "2010-01-01", "2017-02-28", "2017-03-01", "2017-03-02",
  ]
  batch = List.filled_by(1 + rng.below(4), _ => ModelCitation {
    citing: if rng.below(10) == 0 { pick(edit rng, ids) } else { pick(edit rng, own) },
    cited: pick(edit rng, ids),
    date: if rng.below(20) == 0 { "2027-03-02" } else { pick(edit rng, near + dates) },
    source: "examiner",
  })

  reply = send_as(as_office(code), :citations(batch))
  if model.refusal(code, batch, today) is some(refusal) {
    names = if refusal.has(' ') { "error field" } else { "error" }
    expect reply.status() != 204 and line_at(reply, "", names) == refusal
  } else {
    expect reply.status() == 204
    model.apply(:citations(batch))
  }
}

// Few histories of random posts have a revival. In this one, a dozen families cite five old ones,
// on days at the edges of the periods that end with each of `as_of_dates`.
pub fn random_bursts(edit rng: random.Rng) -> List<Post> {
  cited = List.filled_by(5, n => ModelFiling {
    ..random_filing(edit rng, "EP{n}"),
    filed: pick(edit rng, ["2010-01-01", "2014-02-28", "2014-03-01", "2017-03-01", "2017-03-02"]),
  })

  edges: List<Text> = [
    "2017-02-28", "2017-03-01", "2020-03-01", "2020-03-02", "2022-02-28", "2022-03-01",
    "2024-02-29", "2024-03-01", "2025-03-01", "2025-03-02", "2026-02-28", "2026-03-01",
    "2027-03-01",
  ]

  citing = List.filled_by(12, n => random_filing(edit rng, "US{n}"))
  citations = citing.flat_map(newer => cited.map(older => ModelCitation {
    citing: newer.id,
    cited: older.id,
    date: pick(edit rng, edges),
    source: pick(edit rng, ["examiner", "examiner", "examiner", "applicant"]),
  }))

  // A citation can only come to be dated before its filing by a correction of the filing.
  as_first_posted = citing.map(filing => ModelFiling { ..filing, filed: "2010-01-01" })
  [:filings(cited), :filings(as_first_posted), :citations(citations), :filings(citing)]
}

// The few posts that lead straight to what stands posted, but without EP's unpublished filings or
// anything that EP has said about them.
pub fn posts_without_secrets(model: Model) -> List<Post> {
  var posts = List<Post>()
  for code in ["EP", "US"] {
    own = model.filings.keys().filter(id => id.starts_with(code))
    secrets = own.filter(id => code == "EP" and not model.is_published(id))
    kept = own.filter(id => not secrets.has(id))
    links = model.links.filter(it => kept.has(it.filing) and not secrets.has(it.other))
    citations = model.citations.filter(it => kept.has(it.citing) and not secrets.has(it.cited))
    if not kept.is_empty() { posts.push(:filings(kept.map(id => model.filings[id]))) }
    if not links.is_empty() { posts.push(:links(links)) }
    if not citations.is_empty() { posts.push(:citations(citations)) }
  }

  posts
}

// An empty one asks for today.
const as_of_dates: [Str] = ["", "2024-02-29", "2025-03-01", "2026-02-28", "2028-02-29"]
const today = "2027-03-01"

const label = "family title year field"
const standing = "cited_by rank out_of percentile times_average"

// These fields of the object whose path is `prefix`, with spaces between them.
fn line_at(reply: Reply, prefix: Str, names: Str) -> Text {
  names.words().map(name => reply.json_at("{prefix}{name}").replace("\"", "")).join(" ")
}

// A line for each item of a list, with these of its fields. It's read two at a time, so that most
// lists have several pages.
fn lines_at(path: Str, names: Str) -> List<Text> { lines_for(anonymous(), path, names) }

fn lines_for(client: TestClient, path: Str, names: Str) -> List<Text> {
  separator = if path.has('?') { "&" } else { "?" }
  var lines = List<Text>(), from = ""
  loop {
    reply = client.get("{path}{separator}limit=2&from={from}")
    size = reply.int_at("items.size")
    lines.append(List.filled_by(size, i => line_at(reply, "items.{i}.", names)))
    expect size <= 2 and lines.size <= 1_000
    if reply.json_at("next") == "null" { return lines }
    expect size == 2
    from = reply.text_at("next")
  }
}

// Whether the offices read back just the records that the model has.
pub fn stands_posted(model: Model) -> Bool {
  Set.of(ids + model.filings.keys()).all(id => {
    (office, path) = (office_of(id), "/office/filings/{id}")
    links = office.get("{path}/links?limit=1000")
    citations = office.get("{path}/citations?limit=1000")
    json.try_decode<ModelFiling>(office.get(path).body) == model.filings.get(id)
      and lists_just(links, model.links.filter(it => it.filing == id))
      and lists_just(citations, model.citations.filter(it => it.citing == id))
  })
}

fn lists_just<T: json.Json>(reply: Reply, records: [T]) -> Bool {
  reply.int_at("items.size") == records.size
    and records.all(it => reply.body.contains(json.encode(it)))
}

pub fn compare_with(model: Model) {
  expect stands_posted(model)
  for id in Set.of(ids + model.filings.keys()) { compare_filing(model, id) }
  for by in ["examiners", "anyone"] {
    view = model.view(by)
    for family in view.families { compare_family(view, by, family) }
    compare_lists(view, by)
  }
}

fn compare_filing(model: Model, id: Str) {
  if not model.is_published(id) {
    for path in ["", "/cited-by"] { expect get("/filings/{id}{path}").status() == 404 }
    for path in ["", "/cited-by", "/cited-with"] {
      expect get("/families/{id}{path}").status() == 404
    }

    return
  }

  (filing, family, members) = (get("/filings/{id}"), get("/families/{id}"), model.family_of(id))
  expect json.try_decode<ModelFiling>(filing.body) == model.filings[id]
  expect filing.text_at("family") == members[0] and family.text_at("family") == members[0]
  expect family.json_at("filings") == json.encode(members.sorted())
  expect lines_at("/filings/{id}/cited-by", "citing date source verdict") == model.verdicts_on(id)

  // Any of a family's filings leads to the same replies as its name does.
  for by in ["examiners", "anyone"] {
    for path in ["", "/cited-by?by={by}", "/cited-with?by={by}&at_least=1"] {
      expect id == members[0]
        or get("/families/{id}{path}").body == get("/families/{members[0]}{path}").body
    }
  }
}

fn compare_family(view: View, by: Str, family: Str) {
  path = "/families/{family}"
  reply = get(path)
  expect line_at(reply, "", label) == view.label(family)
  expect line_at(reply, "{by}.", standing) == view.standing(family)
  expect lines_at("{path}/cited-by?by={by}", "{label} first_cited") == view.cited_by(family)
  for at_least in [1, 2] {
    expect lines_at("{path}/cited-with?by={by}&at_least={at_least}", "{label} together")
      == view.cited_with(family, at_least)
  }
}

fn compare_lists(view: View, by: Str) {
  for field in fields {
    for year in ["2010", "2014", "2017"] {
      expect lines_at("/rankings?year={year}&field={field}&by={by}", "{label} {standing}")
        == view.ranking(year, field)
    }
  }

  for field in fields + [""] {
    for as_of in as_of_dates {
      expect lines_at("/revivals?by={by}&field={field}&as_of={as_of}", "{label} recent earlier")
        == view.revivals(field, if as_of == "" { today } else { as_of })
    }
  }

  compare_search(view, by, ModelSearch { before: today, examined: "", fields: ["H"], known: [] })
}

// These are days of both filing and publication, so that one often falls on a search's date.
const search_dates: List<Text> = ["2010-01-01", "2017-03-01", "2017-03-02", "2017-03-03"]
const search_fields: List<Text> = ["G06F", "H04", "H04L", "H04W"]

// A random post whose filings differ more in their fields and dates.
pub fn random_post_to_search(edit rng: random.Rng, model: Model) -> Post {
  post = random_post(edit rng, model)
  :filings(batch) = post else return post
  :filings(batch.map(filing => ModelFiling {
    ..filing,
    field: pick(edit rng, search_fields),
    published: filing.published.map(
      _ => pick(edit rng, search_dates.filter(day => day >= filing.filed))
    ),
  }))
}

// It may lack a term that it needs, repeat an entry, or name a filing that isn't published.
pub fn random_search(edit rng: random.Rng) -> ModelSearch {
  prefixes = search_fields + ["G", "H", "H0", "H04LX", "04"]
  ModelSearch {
    before: if rng.below(3) > 0 { pick(edit rng, search_dates + [today, today]) } else { "" },
    examined: if rng.below(2) > 0 { pick(edit rng, ids) } else { "" },
    fields: List.filled_by(rng.below(4), _ => pick(edit rng, prefixes)),
    known: List.filled_by([0, 0, 1, 2, 3][rng.below(5)], _ => pick(edit rng, ids)),
  }
}

// Most of these are for one of the office's own filings.
pub fn random_office_search(edit rng: random.Rng) -> ModelSearch {
  id = pick(edit rng, ids)
  ModelSearch {
    ..random_search(edit rng),
    examined: if rng.below(10) > 0 { id } else { "" },
    office: if rng.below(5) > 0 { id.first_bytes(2) } else { pick(edit rng, ["EP", "US"]) },
  }
}

// Few random posts are links or unpublished filings. Here a third of the filings are unpublished,
// some are never posted, and chains of links run through both kinds.
pub fn random_relatives(edit rng: random.Rng) -> List<Post> {
  posted = ids.filter(_ => rng.below(8) > 0)
  filings = posted.map(id => ModelFiling {
    ..random_filing(edit rng, id),
    filed: "{2000 + rng.below(10)}-01-01",
    published: if rng.below(3) > 0 { "{2009 + rng.below(2)}-01-01" } else { none },
  })

  links = posted.filter(_ => rng.below(3) > 0).map(id => link(id, pick(edit rng, ids)))
  filings.map<Post>(it => :filings([it])) + links.map<Post>(it => :links([it]))
}

pub fn compare_search(view: View, by: Str, search: ModelSearch) {
  terms: List<(Str, Text)> = [
    ("before", search.before),
    ("for", search.examined),
    ("field", search.fields.join(",")),
    ("known", search.known.join(",")),
  ]

  is_public = search.office == ""
  client = if is_public { anonymous() } else { as_office(search.office) }
  var path = "{if is_public { "" } else { "/office" }}/prior-art?by={by}"
  for (name, value) in terms {
    if value != "" { path.add("&{name}={value}") }
  }

  if view.model.search_refusal(search) is some(refusal) {
    names = if refusal.has(' ') { "error field" } else { "error" }
    expect line_at(client.get(path), "", names) == refusal
  } else {
    reply = client.get(path)
    expect reply.text_at("before") == view.model.search_date(search)
    if is_public {
      expect reply.body.ends_with(",\"before\":{reply.json_at("before")}}")
    } else {
      expect line_at(reply, "", "dated_by") == view.model.dated_by(search)
      expect reply.json_at("not_followed") == json.encode(view.model.not_followed(search))
    }

    expect lines_for(client, path, "{label} {standing} document published together")
      == view.prior_art(search)
  }
}
