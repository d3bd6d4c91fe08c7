// Sends requests to the server.
import json
import server/scenarios { Reply, TestClient, anonymous, as_user }
import /src/model { Model, ModelCitation, ModelFiling, Post }
import ./records { link }

pub fn token_of(code: Str) -> Text { "the-long-token-of-{code}" }

pub fn as_office(code: Str) -> TestClient {
  as_user(code).with_header("authorization", "Bearer {token_of(code)}")
}

// The office that the filing with this id belongs to.
pub fn office_of(id: Str) -> TestClient { as_office(id.first_bytes(2)) }

pub fn get(path: Str) -> Reply { anonymous().get(path) }

// Every post goes through here.
pub fn send_as(client: TestClient, post: Post) -> Reply {
  (path, list, records) = match post {
    :filings(batch) => ("filings", "filings", json.encode(batch))
    :links(batch) => ("links", "links", json.encode(batch))
    :withdrawn_links(batch) => ("links/withdraw", "links", json.encode(batch))
    :citations(batch) => ("citations", "citations", json.encode(batch))
    :withdrawn_citations(batch) => ("citations/withdraw", "citations", json.encode(batch))
  }

  client.post("/office/{path}", "\{\"{list}\":{records}}")
}

// Sends a batch as the office that its first record belongs to.
pub fn send(post: Post) -> Reply {
  id = match post {
    :filings(batch) => batch[0].id
    :links(batch) | :withdrawn_links(batch) => batch[0].filing
    :citations(batch) | :withdrawn_citations(batch) => batch[0].citing
  }

  send_as(office_of(id), post)
}

// Sends batches that have to be accepted, and returns the last one's reply.
pub fn send_all(posts: [Post]) -> Reply {
  replies = posts.map(post => send(post))
  expect replies.all(reply => reply.status() == 204)
  replies[replies.size - 1]
}

pub fn send_accepted(post: Post) { expect send(post).status() == 204 }

// Makes a post to both the server and the model.
pub fn play(post: Post, edit model: Model) {
  send_accepted(post)
  model.apply(post)
}

// The rest send each record in a batch of its own, so one call can post for several offices.
pub fn post_filings(filings: [ModelFiling]) {
  for it in filings { send_accepted(:filings([it])) }
}

pub fn post_link(id: Str, other: Str) { send_accepted(:links([link(id, other)])) }

pub fn withdraw_link(id: Str, other: Str) { send_accepted(:withdrawn_links([link(id, other)])) }

pub fn post_citations(citations: [ModelCitation]) {
  for it in citations { send_accepted(:citations([it])) }
}

pub fn withdraw_citations(citations: [ModelCitation]) {
  for it in citations { send_accepted(:withdrawn_citations([it])) }
}
