// Plays histories of posts on both the server and the plain model, and compares the two.
import json
import random
import server/scenarios { Reply }
import ./model { Model, ModelCitation, ModelFiling }
import ./requests {
  as_office, cites, get, post_batch, post_link, record, withdraw_citations, withdraw_link,
}

// There are few of each thing, so that random steps often meet.
const model_ids: [Str] = ["EP1", "EP10", "EP2", "EP3", "EP4", "US1", "US2", "US3", "US4", "US5"]
const model_dates: [Str] = ["2020-03-01", "2025-03-01", "2025-03-02", "2026-01-01", "2027-03-01"]

fn pick(edit rng: random.Rng, choices: [Str]) -> Text { choices[rng.below(choices.size)] }

fn post_random_filings(edit rng: random.Rng, edit model: Model, ids: [Text]) {
  var batch = List<Text>()
  for id in ids {
    owners = ["Acme", "ACME", "Bolt", "Cog", "Dyn", "Eon"]
    var sales = List<(Text, Text)>()
    for date in model_dates {
      if rng.below(5) == 0 { sales.push((date, pick(edit rng, owners))) }
    }

    it = ModelFiling {
      field: pick(edit rng, ["H04", "H04L"]),
      filed: pick(edit rng, ["2010-01-01", "2017-03-01", "2017-03-02"]),
      is_published: rng.below(6) > 0,
      owner: pick(edit rng, owners),
      sales,
    }

    published: Str? = if it.is_published { "2020-01-01" } else { none }
    sold = it.sales.map(((date, buyer)) => (date[..], buyer[..]))
    batch.push(record(id, it.filed, published, it.owner, sold).replace("H04L", it.field))
    model.filings[id] = it
  }

  expect post_batch(as_office(ids[0].first_bytes(2)), "filings", batch).status() == 204
}

fn ModelCitation.json(self) -> Text { cites(@citing, @cited, @date, @source) }

// Takes one step, on both the server and the model.
pub fn take_random_step(edit rng: random.Rng, edit model: Model) {
  id = pick(edit rng, model_ids)
  code = id.first_bytes(2)
  match if model.filings.has(id) { rng.below(10) } else { 0 } {
    0 | 1 => {
      others = model_ids.filter(other => other.starts_with(code) and rng.below(4) == 0)
      post_random_filings(edit rng, edit model, [id] + others.map(other => Text(other)))
    }
    2 => {
      other = pick(edit rng, model_ids)
      post_link(id, other)
      _ = model.links.push_unique((id, other))
    }
    3 => if model.links.size > 1 {
      (filing, other) = model.links.remove(rng.below(model.links.size))
      withdraw_link(filing, other)
    }
    4 => if not model.citations.is_empty() {
      withdraw_citations([model.citations.remove(rng.below(model.citations.size)).json()])
    }
    else => {
      batch = List.filled_by(4, _ => ModelCitation {
        citing: id,
        cited: pick(edit rng, model_ids),
        date: pick(edit rng, model_dates),
        source: pick(edit rng, ["examiner", "applicant"]),
      })

      expect post_batch(as_office(code), "citations", batch.map(it => it.json())).status() == 204
      for citation in batch { _ = model.citations.push_unique(citation) }
    }
  }
}

fn line_at(reply: Reply, at: Str, fields: Str) -> Text {
  fields.words().map(field => reply.json_at("{at}.{field}").replace("\"", "")).join(" ")
}

// A line for each item of a list, with these of its fields.
fn lines_at(path: Str, fields: Str) -> List<Text> {
  reply = get(path)
  List.filled_by(reply.int_at("items.size"), i => line_at(reply, "items.{i}", fields))
}

pub fn compare_with(model: Model) {
  by_basis = ["examiners", "anyone"].map(by => (by, model.view(by)))
  standing = "cited_by rank out_of percentile"
  for id in model_ids {
    reply = get("/families/{id}")
    expect reply.status() == if model.is_published(id) { 200 } else { 404 }
    if not model.is_published(id) { continue }

    relatives = model.relatives(id)
    family = relatives[0]
    expect reply.text_at("family") == family
      and reply.json_at("filings") == json.encode(relatives.sorted())
    expect lines_at("/filings/{id}/cited-by", "citing date source verdict") == model.verdicts_on(id)
    for (by, view) in by_basis {
      expect line_at(reply, by, standing) == view.standing(family)
      expect lines_at("/families/{id}/cited-by?by={by}", "family first_cited")
        == view.cited_by(family)
      expect lines_at("/families/{id}/cited-with?by={by}&at_least=1", "family together")
        == view.cited_with(family)
    }
  }

  for (by, view) in by_basis {
    expect lines_at("/revivals?by={by}", "family recent earlier") == view.revivals()
    for (year, field) in [("2010", "H04"), ("2010", "H04L"), ("2017", "H04"), ("2017", "H04L")] {
      expect lines_at("/rankings?year={year}&field={field}&by={by}", "family {standing}")
        == view.ranking(year, field)
    }
  }
}
