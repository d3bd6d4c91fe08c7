// Starts the built server and calls it, for the scripts here and in slow/.
import exec
import json { Json }
import settings
import web

const batch_size = 1_000

pub data Filing is Json {
  id: Text,
  title: Text,
  field: Text,
  filed: Text,
  published: Text?,
  owners: List<Text>,
  transfers: List<Transfer> = [],
}

pub data Transfer is Json { date: Text, owners: List<Text> }
pub data Citation is Json { citing: Text, cited: Text, date: Text, source: Text }
pub data Link is Json { filing: Text, other: Text }

fn token_of(code: Str) -> Text { "the-long-token-of-{code}" }

// Starts the server with tokens for EP and US, and waits until it says that it's ready.
pub fn start() -> exec.Child {
  program = settings.program("PROGRAM") else panic("PROGRAM isn't set")
  tokens = ["EP", "US"].map(code => "{code}:{token_of(code)}").join(",")
  options = exec.Start {
    output: :pipe,
    error: :inherit,
    overrides: exec.any_environment(),
    env: [exec.Variable { name: "OFFICE_TOKENS", value: tokens }],
  }

  :started(server) = exec.start(program, options) else panic("the server didn't start")
  if Exec.stream(server, :output)?.next() is none { panic("the server didn't start") }
  server
}

pub fn stop_cleanly(server: exec.Child, time_limit: Duration = 10s) {
  if exec.stop(server, :term, time_limit) is not :exited(0) {
    panic("the server didn't stop cleanly")
  }
}

// Prints how long a step took, and panics if that's over the limit.
pub fn timed<T: Owned, E>(name: Str, limit: Duration = forever, step: fn() -> T fails E) -> T {
  began = Clock.monotonic()
  outcome = step()
  took = Clock.monotonic() - began
  Console.print("{name}: {took}")
  if took > limit { panic("{name} took over {limit}") }
  outcome
}

// A client that's signed in as the office with this code. By default it waits for a long post.
pub fn client(code: Str, timeout: Duration = 5m) -> web.Client {
  url = settings.url("URL") else panic("URL isn't set")
  web.Client { site: web.site(url), auth: web.bearer_from_secret(token_of(code), url), timeout }
}

// A published filing with an owner of its own.
pub fn plain_filing(id: Str, filed: Str = "2005-03-01") -> Filing {
  Filing {
    id,
    title: "Title of {id}",
    field: "H04L",
    filed,
    published: "2009-01-01",
    owners: ["Owner of {id}"],
  }
}

pub fn status_of_post<T: Json>(api: web.Client, path: Url, list: Str, batch: [T]) -> Int {
  body = "\{\"{list}\":{json.encode(batch)}}"
  call = web.Request { method: "POST", body: :bytes("application/json", copy body.bytes) }
  :response(response) = api.send(path, call) else panic("a post got no reply")
  response.status
}

pub fn post_all<T: Json>(api: web.Client, list: Str, items: [T]) {
  for batch in items.chunks(batch_size) {
    status = status_of_post(api, "/office/{list}", list, batch)
    if status != 204 { panic("a post got {status}") }
  }
}

pub fn check(api: web.Client, path: Url, expected: Str) {
  body = api.get_json<json.RawJson>(path).text()
  if not body.contains(expected) { panic("a reply lacks {expected}") }
}
