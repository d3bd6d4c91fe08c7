// Draws random posts and searches. Nothing here calls the server.
import random
import /src/model { Model, ModelCitation, ModelFiling, ModelLink, ModelSearch, ModelTransfer, Post }
import ./records { link }

pub const today = "2027-03-01"  // in every scene

// There are few of each thing, so that random posts often meet.
pub const ids: List<Text> = ["EP1", "EP10", "EP2", "EP3", "EP4", "US1", "US2", "US3", "US4", "US5"]
const dates: List<Text> = ["2020-03-01", "2025-03-01", "2025-03-02", "2026-01-01", "2027-03-01"]
pub const fields: List<Text> = ["H04", "H04L"]

const owners: List<Text> = [
  "Acme", " ACME", "A.c-mé", "Bolt", "Cog", "Dyn", "Eon", "Fox", "Gem", "Hub",
]

// These are days of both filing and publication, so that one often falls on a search's date.
const search_dates: List<Text> = ["2010-01-01", "2017-03-01", "2017-03-02", "2017-03-03"]
const search_fields: List<Text> = ["G06F", "H04", "H04L", "H04W"]

fn pick(edit rng: random.Rng, choices: [Text]) -> Text { choices[rng.below(choices.size)] }

fn random_owners(edit rng: random.Rng) -> List<Text> {
  count = [1, 1, 1, 2, 3][rng.below(5)]
  List.filled_by(count, _ => pick(edit rng, owners))
}

fn random_filing(edit rng: random.Rng, id: Str) -> ModelFiling {
  sale_dates = dates.filter(_ => rng.below(5) == 0)
  ModelFiling {
    id,
    title: "Title {rng.below(100)} of {id}",
    field: pick(edit rng, fields),
    filed: pick(edit rng, ["2010-01-01", "2017-03-01", "2017-03-02"]),
    published: if rng.below(6) > 0 { "2020-01-01" } else { none },
    owners: random_owners(edit rng),
    transfers: sale_dates.map(date => ModelTransfer { date, owners: random_owners(edit rng) }),
  }
}

// A post that the server has to accept. It may repeat a record, or withdraw one that isn't there.
pub fn random_post(edit rng: random.Rng, model: Model) -> Post {
  id = pick(edit rng, ids)
  own = ids.filter(other => other.starts_with(id.first_bytes(2)))
  posted = own.filter(other => model.filings.has(other))
  if not posted.has(id) or rng.below(5) == 0 {
    others = own.filter(_ => rng.below(4) == 0)
    return :filings(([id] + others).map(each_id => random_filing(edit rng, each_id)))
  }

  links = List.filled_by([1, 1, 2][rng.below(3)], _ => ModelLink {
    filing: pick(edit rng, posted),
    other: pick(edit rng, ids),
  })

  citations = List.filled_by(4, _ => ModelCitation {
    citing: pick(edit rng, posted),
    cited: pick(edit rng, ids),
    date: pick(edit rng, dates),
    source: pick(edit rng, ["examiner", "applicant"]),
  })

  match rng.below(8) {
    0 => :links(links)
    1 => :withdrawn_links(
      links + model.links.filter(it => own.has(it.filing) and rng.below(2) == 0)
    )
    2 => :withdrawn_citations(
      citations + model.citations.filter(it => own.has(it.citing) and rng.below(10) == 0)
    )
    else => :citations(citations)
  }
}

// An office's code, and a batch for it to post that may have several faults. Many of its dates are
// within a day of a filing's.
pub fn random_doubtful_citations(edit rng: random.Rng) -> (Text, List<ModelCitation>) {
  code = pick(edit rng, ["EP", "US"])
  own = ids.filter(id => id.starts_with(code))
  near: List<Text> = [
    "1926-01-10", "2009-12-31", "2010-01-01", "2017-02-28", "2017-03-01", "2017-03-02",
  ]
  batch = List.filled_by(1 + rng.below(4), _ => ModelCitation {
    citing: if rng.below(10) == 0 { pick(edit rng, ids) } else { pick(edit rng, own) },
    cited: pick(edit rng, ids),
    date: if rng.below(20) == 0 { "2027-03-02" } else { pick(edit rng, near + dates) },
    source: "examiner",
  })

  (code, batch)
}

// Few histories of random posts have a revival. In this one, a dozen families cite five old ones,
// on days at the edges of the periods that `compare_with` asks about.
pub fn random_bursts(edit rng: random.Rng) -> List<Post> {
  cited = List.filled_by(5, n => ModelFiling {
    ..random_filing(edit rng, "EP{n}"),
    filed: pick(edit rng, ["2010-01-01", "2014-02-28", "2014-03-01", "2017-03-01", "2017-03-02"]),
  })

  edges: List<Text> = [
    "2017-02-28", "2017-03-01", "2020-03-01", "2020-03-02", "2022-02-28", "2022-03-01",
    "2024-02-29", "2024-03-01", "2025-03-01", "2025-03-02", "2026-02-28", "2026-03-01",
    "2027-03-01",
  ]

  citing = List.filled_by(12, n => random_filing(edit rng, "US{n}"))
  citations = citing.flat_map(newer => cited.map(older => ModelCitation {
    citing: newer.id,
    cited: older.id,
    date: pick(edit rng, edges),
    source: pick(edit rng, ["examiner", "examiner", "examiner", "applicant"]),
  }))

  // A citation can only come to be dated before its filing by a correction of the filing.
  as_first_posted = citing.map(filing => ModelFiling { ..filing, filed: "2010-01-01" })
  [:filings(cited), :filings(as_first_posted), :citations(citations), :filings(citing)]
}

// A random post whose filings differ more in their fields and dates.
pub fn random_post_to_search(edit rng: random.Rng, model: Model) -> Post {
  post = random_post(edit rng, model)
  :filings(batch) = post else return post
  :filings(batch.map(filing => ModelFiling {
    ..filing,
    field: pick(edit rng, search_fields),
    published: filing.published.map(
      _ => pick(edit rng, search_dates.filter(day => day >= filing.filed))
    ),
  }))
}

// Few random posts are links or unpublished filings. Here a third of the filings are unpublished,
// some are never posted, and chains of links run through both kinds.
pub fn random_relatives(edit rng: random.Rng) -> List<Post> {
  posted = ids.filter(_ => rng.below(8) > 0)
  filings = posted.map(id => ModelFiling {
    ..random_filing(edit rng, id),
    filed: "{2000 + rng.below(10)}-01-01",
    published: if rng.below(3) > 0 { "{2009 + rng.below(2)}-01-01" } else { none },
  })

  links = posted.filter(_ => rng.below(3) > 0).map(id => link(id, pick(edit rng, ids)))
  filings.map<Post>(it => :filings([it])) + links.map<Post>(it => :links([it]))
}

// It may lack a term that it needs, repeat an entry, or name a filing that isn't published.
pub fn random_search(edit rng: random.Rng) -> ModelSearch {
  prefixes = search_fields + ["G", "H", "H0", "H04LX", "04"]
  ModelSearch {
    before: if rng.below(3) > 0 { pick(edit rng, search_dates + [today, today]) } else { "" },
    examined: if rng.below(2) > 0 { pick(edit rng, ids) } else { "" },
    fields: List.filled_by(rng.below(4), _ => pick(edit rng, prefixes)),
    known: List.filled_by([0, 0, 1, 2, 3][rng.below(5)], _ => pick(edit rng, ids)),
  }
}

// Most of these are for one of the office's own filings.
pub fn random_office_search(edit rng: random.Rng) -> ModelSearch {
  id = pick(edit rng, ids)
  ModelSearch {
    ..random_search(edit rng),
    examined: if rng.below(10) > 0 { id } else { "" },
    office: if rng.below(5) > 0 { id.first_bytes(2) } else { pick(edit rng, ["EP", "US"]) },
  }
}

// The few posts that lead straight to what stands posted, but without EP's unpublished filings or
// anything that EP has said about them.
pub fn posts_without_secrets(model: Model) -> List<Post> {
  var posts = List<Post>()
  for code in ["EP", "US"] {
    own = model.filings.keys().filter(id => id.starts_with(code))
    secrets = own.filter(id => code == "EP" and not model.is_published(id))
    kept = own.filter(id => not secrets.has(id))
    links = model.links.filter(it => kept.has(it.filing) and not secrets.has(it.other))
    citations = model.citations.filter(it => kept.has(it.citing) and not secrets.has(it.cited))
    if not kept.is_empty() { posts.push(:filings(kept.map(id => model.filings[id]))) }
    if not links.is_empty() { posts.push(:links(links)) }
    if not citations.is_empty() { posts.push(:citations(citations)) }
  }

  posts
}
