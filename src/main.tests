// These tests run the real server on a simulated network, disk and clock, on 2027-03-01.
import json
import server/scenarios { Reply, TestClient, anonymous, as_user }

with scenarios

fn with_server(scene: fn()) {
  tokens = ["EP", "US"].map(code => "{code}:{token_of(code)}").join(",")
  scenarios.run(main, settings: ["OFFICE_TOKENS={tokens}"], scene)
}

fn token_of(code: Str) -> Text { "the-long-token-of-{code}" }

fn as_office(code: Str) -> TestClient {
  as_user(code).with_header("authorization", "Bearer {token_of(code)}")
}

// A filing's JSON. It has an owner of its own, unless one is given. `sales` has each transfer's
// date and buyer.
fn record(
  id: Str,
  filed: Str = "2010-01-01",
  published: Str? = "2020-01-01",
  owner: Str? = none,
  sales: [(Str, Str)] = [],
) -> Text {
  var object = json.object().put("id", id).put("title", "Title of {id}").put("field", "H04L")
  if published is some(date) { object = object.put("published", date) }
  owners: List<Text> = [owner else "Owner of {id}"]
  transfers = sales.map(((date, buyer)) => Sale { date, owners: [buyer] })
  object.put("filed", filed).put("owners", owners).put("transfers", transfers).finish()
}

data Sale is json.Json { date: Text, owners: List<Text> }

fn post_batch(client: TestClient, list: Str, items: [Text]) -> Reply {
  client.post("/office/{list}", "\{\"{list}\":[{items.join(",")}]}")
}

test "only its own office can post a filing" {
  with_server(() => {
    expect post_batch(anonymous(), "filings", [record("EP1")]).status() == 401
    expect post_batch(as_office("JP"), "filings", [record("JP1")]).status() == 401
    expect post_batch(as_office("US"), "filings", [record("EP1")]).status() == 403
    expect post_batch(as_office("EP"), "filings", [record("EP1")]).status() == 204
  })
}

test "a malformed filing is refused" {
  with_server(() => {
    for bad in [
      record("EP"),
      record("ep1"),
      record("EP 1"),
      record("E1234"),
      record("EP1", filed: "2010-02-30"),
      record("EP1", filed: "2020-01-02", published: "2020-01-01"),
      record("EP1").replace("H04L", "h04l"),
      record("EP1", owner: " "),
      record("EP1", sales: [("2016-01-01", "Acme"), ("2015-01-01", "Bolt")]),
      record("EP1", sales: [("2016-01-01", "Acme"), ("2016-01-01", "Bolt")]),
      record("EP1", sales: [("2027-03-02", "Acme")]),
    ] {
      expect post_batch(as_office("EP"), "filings", [bad]).status() == 400
    }
  })
}

test "a filing can't be dated in the future" {
  with_server(() => {
    (ep, today) = (as_office("EP"), record("EP1", published: "2027-03-01"))
    refusal = post_batch(ep, "filings", [today, record("EP2", published: "2027-03-02")])
    expect refusal.text_at("error") == "future_date" and refusal.text_at("field") == "filings[1]"
    expect post_batch(ep, "filings", [today]).status() == 204
  })
}
