// Compares the server's replies with what the plain model works out.
import json
import server/scenarios { Reply, anonymous }
import /src/model { Model, ModelCitation, ModelFiling, ModelSearch, View }
import ./histories { fields, ids, today }
import ./replies { all_rows, error_in, fields_in }
import ./requests { as_office, get, office_of, send_as }

// An empty one asks for today.
const as_of_dates: [Str] = ["", "2024-02-29", "2025-03-01", "2026-02-28", "2028-02-29"]

const label = "family title year field"
const standing = "cited_by rank out_of percentile times_average"

// Compares all that offices and the public can read.
pub fn compare_with(model: Model) {
  expect stands_posted(model)
  for id in Set.of(ids + model.filings.keys()) { compare_filing(model, id) }
  for by in ["examiners", "anyone"] {
    view = model.view(by)
    for family in view.families { compare_family(view, by, family) }
    compare_lists(view, by)
  }
}

// Whether the offices read back just the records that the model has.
pub fn stands_posted(model: Model) -> Bool {
  Set.of(ids + model.filings.keys()).all(id => {
    (office, path) = (office_of(id), "/office/filings/{id}")
    links = office.get("{path}/links?limit=1000")
    citations = office.get("{path}/citations?limit=1000")
    json.try_decode<ModelFiling>(office.get(path).body) == model.filings.get(id)
      and lists_just(links, model.links.filter(it => it.filing == id))
      and lists_just(citations, model.citations.filter(it => it.citing == id))
  })
}

fn lists_just<T: json.Json>(reply: Reply, records: [T]) -> Bool {
  reply.int_at("items.size") == records.size
    and records.all(it => reply.body.contains(json.encode(it)))
}

fn compare_filing(model: Model, id: Str) {
  if not model.is_published(id) {
    for path in ["", "/cited-by"] { expect get("/filings/{id}{path}").status() == 404 }
    for path in ["", "/cited-by", "/cited-with"] {
      expect get("/families/{id}{path}").status() == 404
    }

    return
  }

  (filing, family, members) = (get("/filings/{id}"), get("/families/{id}"), model.family_of(id))
  expect json.try_decode<ModelFiling>(filing.body) == model.filings[id]
  expect filing.text_at("family") == members[0] and family.text_at("family") == members[0]
  expect family.json_at("filings") == json.encode(members.sorted())
  expect all_rows(anonymous(), "/filings/{id}/cited-by", "citing date source verdict")
    == model.verdicts_on(id)

  // Any of a family's filings leads to the same replies as its name does.
  for by in ["examiners", "anyone"] {
    for path in ["", "/cited-by?by={by}", "/cited-with?by={by}&at_least=1"] {
      expect id == members[0]
        or get("/families/{id}{path}").body == get("/families/{members[0]}{path}").body
    }
  }
}

fn compare_family(view: View, by: Str, family: Str) {
  path = "/families/{family}"
  reply = get(path)
  expect fields_in(reply, label) == view.label(family)
  expect fields_in(reply, standing, inside: by) == view.standing(family)
  expect all_rows(anonymous(), "{path}/cited-by?by={by}", "{label} first_cited")
    == view.cited_by(family)
  for at_least in [1, 2] {
    expect all_rows(
      anonymous(),
      "{path}/cited-with?by={by}&at_least={at_least}",
      "{label} together",
    ) == view.cited_with(family, at_least)
  }
}

fn compare_lists(view: View, by: Str) {
  for field in fields {
    for year in ["2010", "2014", "2017"] {
      expect all_rows(
        anonymous(),
        "/rankings?year={year}&field={field}&by={by}",
        "{label} {standing}",
      ) == view.ranking(year, field)
    }
  }

  for field in fields + [""] {
    for as_of in as_of_dates {
      expect all_rows(
        anonymous(),
        "/revivals?by={by}&field={field}&as_of={as_of}",
        "{label} recent earlier",
      ) == view.revivals(field, if as_of == "" { today } else { as_of })
    }
  }

  compare_search(view, by, ModelSearch { before: today, examined: "", fields: ["H"], known: [] })
}

pub fn compare_search(view: View, by: Str, search: ModelSearch) {
  terms: List<(Str, Text)> = [
    ("before", search.before),
    ("for", search.examined),
    ("field", search.fields.join(",")),
    ("known", search.known.join(",")),
  ]

  is_public = search.office == ""
  client = if is_public { anonymous() } else { as_office(search.office) }
  var path = "{if is_public { "" } else { "/office" }}/prior-art?by={by}"
  for (name, value) in terms {
    if value != "" { path.add("&{name}={value}") }
  }

  if view.model.search_refusal(search) is some(refusal) {
    expect error_in(client.get(path)) == refusal
  } else {
    reply = client.get(path)
    expect reply.text_at("before") == view.model.search_date(search)
    if is_public {
      expect reply.body.ends_with(",\"before\":{reply.json_at("before")}}")
    } else {
      expect fields_in(reply, "dated_by") == view.model.dated_by(search)
      expect reply.json_at("not_followed") == json.encode(view.model.not_followed(search))
    }

    expect all_rows(client, path, "{label} {standing} document published together")
      == view.prior_art(search)
  }
}

// Posts a batch as this office, and expects the model's answer. If it's accepted, the model gets it
// too.
pub fn compare_citations(code: Str, batch: [ModelCitation], edit model: Model) {
  reply = send_as(as_office(code), :citations(batch))
  if model.refusal(code, batch, today) is some(refusal) {
    expect reply.status() != 204 and error_in(reply) == refusal
  } else {
    expect reply.status() == 204
    model.apply(:citations(batch))
  }
}
