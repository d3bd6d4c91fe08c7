// Plays histories of posts on both the server and the plain model, and compares the two.
import json
import random
import server/scenarios { Reply }
import ./model { Model, ModelCitation, ModelFiling, ModelLink, ModelTransfer, Post }
import ./requests { as_office, get }

pub fn send(post: Post) -> Reply {
  (id, path, list) = match post {
    :filings(batch) => (batch[0].id, "filings", json.encode(batch))
    :links(batch) => (batch[0].filing, "links", json.encode(batch))
    :withdrawn_links(batch) => (batch[0].filing, "links/withdraw", json.encode(batch))
    :citations(batch) => (batch[0].citing, "citations", json.encode(batch))
    :withdrawn_citations(batch) => (batch[0].citing, "citations/withdraw", json.encode(batch))
  }

  as_office(id.first_bytes(2)).post("/office/{path}", "\{\"{path.cut('/').0}\":{list}}")
}

// Makes a post to both the server and the model.
pub fn play(post: Post, edit model: Model) {
  expect send(post).status() == 204
  model.apply(post)
}

// There are few of each thing, so that random posts often meet.
const ids: List<Text> = ["EP1", "EP10", "EP2", "EP3", "EP4", "US1", "US2", "US3", "US4", "US5"]
const dates: List<Text> = ["2020-03-01", "2025-03-01", "2025-03-02", "2026-01-01", "2027-03-01"]
const fields: List<Text> = ["H04", "H04L"]
const owners: List<Text> = ["Acme", " ACME", "Bolt", "Cog", "Dyn", "Eon", "Fox", "Gem", "Hub"]

fn pick(edit rng: random.Rng, choices: [Text]) -> Text { choices[rng.below(choices.size)] }

fn random_owners(edit rng: random.Rng) -> List<Text> {
  count = [1, 1, 1, 2, 3][rng.below(5)]
  List.filled_by(count, _ => pick(edit rng, owners))
}

fn random_filing(edit rng: random.Rng, id: Str) -> ModelFiling {
  sale_dates = dates.filter(_ => rng.below(5) == 0)
  ModelFiling {
    id,
    title: "Title {rng.below(100)} of {id}",
    field: pick(edit rng, fields),
    filed: pick(edit rng, ["2010-01-01", "2017-03-01", "2017-03-02"]),
    published: if rng.below(6) > 0 { "2020-01-01" } else { none },
    owners: random_owners(edit rng),
    transfers: sale_dates.map(date => ModelTransfer { date, owners: random_owners(edit rng) }),
  }
}

// A post that the server has to accept. It may repeat a record, or withdraw one that isn't there.
pub fn random_post(edit rng: random.Rng, model: Model) -> Post {
  id = pick(edit rng, ids)
  own = ids.filter(other => other.starts_with(id.first_bytes(2)))
  posted = own.filter(other => model.filings.has(other))
  if not posted.has(id) or rng.below(5) == 0 {
    others = own.filter(_ => rng.below(4) == 0)
    return :filings(([id] + others).map(each_id => random_filing(edit rng, each_id)))
  }

  links = List.filled_by([1, 1, 2][rng.below(3)], _ => ModelLink {
    filing: pick(edit rng, posted),
    other: pick(edit rng, ids),
  })

  citations = List.filled_by(4, _ => ModelCitation {
    citing: pick(edit rng, posted),
    cited: pick(edit rng, ids),
    date: pick(edit rng, dates),
    source: pick(edit rng, ["examiner", "applicant"]),
  })

  match rng.below(8) {
    0 => :links(links)
    1 => :withdrawn_links(
      links + model.links.filter(it => own.has(it.filing) and rng.below(2) == 0)
    )
    2 => :withdrawn_citations(
      citations + model.citations.filter(it => own.has(it.citing) and rng.below(10) == 0)
    )
    else => :citations(citations)
  }
}

fn line_at(reply: Reply, at: Str, names: Str) -> Text {
  names.words().map(name => reply.json_at("{at}.{name}").replace("\"", "")).join(" ")
}

// A line for each item of a list, with these of its fields.
fn lines_at(path: Str, names: Str) -> List<Text> {
  reply = get(path)
  List.filled_by(reply.int_at("items.size"), i => line_at(reply, "items.{i}", names))
}

pub fn compare_with(model: Model) {
  by_basis = ["examiners", "anyone"].map(by => (by, model.view(by)))
  standing = "cited_by rank out_of percentile"
  for id in ids {
    reply = get("/families/{id}")
    expect reply.status() == if model.is_published(id) { 200 } else { 404 }
    if not model.is_published(id) { continue }

    relatives = model.relatives(id)
    family = relatives[0]
    expect reply.text_at("family") == family
      and reply.json_at("filings") == json.encode(relatives.sorted())
    expect lines_at("/filings/{id}/cited-by", "citing date source verdict") == model.verdicts_on(id)
    for (by, view) in by_basis {
      expect line_at(reply, by, standing) == view.standing(family)
      expect lines_at("/families/{id}/cited-by?by={by}", "family first_cited")
        == view.cited_by(family)
      expect lines_at("/families/{id}/cited-with?by={by}&at_least=1", "family together")
        == view.cited_with(family)
    }
  }

  for (by, view) in by_basis {
    expect lines_at("/revivals?by={by}", "family recent earlier") == view.revivals()
    for (year, field) in [("2010", "H04"), ("2010", "H04L"), ("2017", "H04"), ("2017", "H04L")] {
      expect lines_at("/rankings?year={year}&field={field}&by={by}", "family {standing}")
        == view.ranking(year, field)
    }
  }
}
