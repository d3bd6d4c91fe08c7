// What a post of several records does, and how many it may have.
import server/scenarios
import /src/main { with_server }
import /src/model { Post }
import ./helpers/records { filing, link }
import ./helpers/requests { as_office, get, send, send_accepted, send_as }

with scenarios

test "if a batch has a filing twice, the later one stands" {
  with_server(() => {
    (shown, hidden) = (filing("EP1"), filing("EP1", published: none))
    for (batch, status) in [([hidden, shown], 200), ([shown, hidden], 404)] {
      expect send_as(as_office("EP"), :filings(batch)).status() == 204
      expect get("/filings/EP1").status() == status
    }
  })
}

test "none of a batch is saved if part of it is refused" {
  with_server(() => {
    expect send_as(as_office("EP"), :filings([filing("EP1"), filing("US1")])).status() == 403
    expect as_office("EP").get("/office/filings/EP1").status() == 404
    expect get("/filings/EP1").status() == 404
  })
}

test "an empty batch is accepted by each route that posts" {
  with_server(() => {
    posts: List<Post> = [
      :filings([]),
      :links([]),
      :withdrawn_links([]),
      :citations([]),
      :withdrawn_citations([]),
    ]
    for post in posts { expect send_as(as_office("EP"), post).status() == 204 }
  })
}

test "a batch may have 1,000 filings or links, and none of a larger one is saved" {
  set_time_limit(120s)
  with_server(() => {
    filings = List.filled_by(1_001, n => filing("EP{n}", "2005-03-01", "2006-09-06"))
    refusal = send(:filings(filings))
    expect refusal.status() == 400 and refusal.text_at("error") == "bad_request"
    expect get("/filings/EP0").status() == 404

    send_accepted(:filings(filings[..1_000]))
    ranking = get("/rankings?year=2005&field=H04L")
    expect ranking.int_at("items.size") == 50 and ranking.json_at("next") != "null"

    (links, path) = (filings.map(it => link("EP0", it.id)), "/office/filings/EP0/links?limit=1000")
    refusal_of_links = send(:links(links))
    expect refusal_of_links.status() == 400 and refusal_of_links.text_at("error") == "bad_request"
    expect as_office("EP").get(path).int_at("items.size") == 0

    send_accepted(:links(links[1..]))
    expect as_office("EP").get(path).int_at("items.size") == 1_000
  })
}
