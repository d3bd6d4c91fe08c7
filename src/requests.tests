// The requests that the tests of the whole server send.
import json
import server/scenarios { Reply, TestClient, anonymous, as_user }

pub fn token_of(code: Str) -> Text { "the-long-token-of-{code}" }

pub fn as_office(code: Str) -> TestClient {
  as_user(code).with_header("authorization", "Bearer {token_of(code)}")
}

pub fn get(path: Str) -> Reply { anonymous().get(path) }

// A filing's JSON. It has an owner of its own, unless one is given. `sales` has each transfer's
// date and buyer.
pub fn record(
  id: Str,
  filed: Str = "2010-01-01",
  published: Str? = "2020-01-01",
  owner: Str? = none,
  sales: [(Str, Str)] = [],
  field: Str = "H04L",
) -> Text {
  var object = json.object().put("id", id).put("title", "Title of {id}").put("field", field)
  if published is some(date) { object = object.put("published", date) }
  owners: List<Text> = [owner else "Owner of {id}"]
  transfers = sales.map(((date, buyer)) => Sale { date, owners: [buyer] })
  object.put("filed", filed).put("owners", owners).put("transfers", transfers).finish()
}

data Sale is json.Json { date: Text, owners: List<Text> }

pub fn post_batch(client: TestClient, list: Str, items: [Text]) -> Reply {
  client.post("/office/{list}", "\{\"{list}\":[{items.join(",")}]}")
}

// The office of the filing whose id is in this field of some JSON.
fn office_named_in(text: Str, field: Str) -> TestClient {
  id = json.parse(text).at(field).text() catch _ { panic("that has no id") }
  as_office(id.first_bytes(2))
}

// Posts filings, each as its own office.
pub fn post_filings(records: [Text]) {
  for text in records {
    expect post_batch(office_named_in(text, "id"), "filings", [text]).status() == 204
  }
}

pub fn links_body(filing: Str, other: Str) -> Text {
  `{"links":[` + json.object().put("filing", filing).put("other", other).finish() + "]}"
}

pub fn post_link(filing: Str, other: Str, path: Str = "/office/links") {
  expect as_office(filing.first_bytes(2)).post(path, links_body(filing, other)).status() == 204
}

pub fn withdraw_link(filing: Str, other: Str) { post_link(filing, other, "/office/links/withdraw") }

// A citation's JSON.
pub fn cites(citing: Str, cited: Str, date: Str = "2021-01-01", source: Str = "examiner") -> Text {
  json.object()
    .put("citing", citing)
    .put("cited", cited)
    .put("date", date)
    .put("source", source)
    .finish()
}

// Posts citations, each as its citing filing's office.
pub fn post_citations(items: [Text], path: Str = "/office/citations") {
  for text in items {
    expect office_named_in(text, "citing").post(path, `{"citations":[` + text + "]}").status()
      == 204
  }
}

pub fn withdraw_citations(items: [Text]) { post_citations(items, "/office/citations/withdraw") }
