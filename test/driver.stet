// Starts the built server and calls it, for the scripts here and in slow/.
import exec
import json { Json }
import settings
import web

pub const token = "a-long-token-for-the-test"
pub const other_token = "a-long-token-for-another-office"
const batch_size = 1_000

pub data Filing is Json {
  id: Text,
  title: Text,
  field: Text,
  filed: Text,
  published: Text?,
  owners: List<Text>,
  transfers: List<Transfer> = [],
}

pub data Transfer is Json { date: Text, owners: List<Text> }
pub data Citation is Json { citing: Text, cited: Text, date: Text, source: Text }
pub data Link is Json { filing: Text, other: Text }

// Starts the server, and waits until it says that it's ready.
pub fn start() -> exec.Child {
  program = settings.program("PROGRAM") else panic("PROGRAM isn't set")
  options = exec.Start {
    output: :pipe,
    error: :inherit,
    overrides: exec.any_environment(),
    env: [exec.Variable { name: "OFFICE_TOKENS", value: "EP:{token},US:{other_token}" }],
  }

  :started(server) = exec.start(program, options) else panic("the server didn't start")
  if Exec.stream(server, :output)?.next() is none { panic("the server didn't start") }
  server
}

// A client that's signed in by this token, and waits for a long post.
pub fn client(secret: Str) -> web.Client {
  url = settings.url("URL") else panic("URL isn't set")
  web.Client { site: web.site(url), auth: web.bearer_from_secret(secret, url), timeout: 5m }
}

// A published filing with an owner of its own.
pub fn plain_filing(id: Str, filed: Str = "2005-03-01") -> Filing {
  Filing {
    id,
    title: "Title of {id}",
    field: "H04L",
    filed,
    published: "2009-01-01",
    owners: ["Owner of {id}"],
  }
}

pub fn status_of_post<T: Json>(api: web.Client, path: Url, list: Str, batch: [T]) -> Int {
  body = "\{\"{list}\":{json.encode(batch)}}"
  call = web.Request { method: "POST", body: :bytes("application/json", copy body.bytes) }
  :response(response) = api.send(path, call) else panic("a post got no reply")
  response.status
}

pub fn post_all<T: Json>(api: web.Client, list: Str, items: [T]) {
  for batch in items.chunks(batch_size) {
    status = status_of_post(api, "/office/{list}", list, batch)
    if status != 204 { panic("a post got {status}") }
  }
}

pub fn check(api: web.Client, path: Url, expected: Str) {
  body = api.get_json<json.RawJson>(path).text()
  if not body.contains(expected) { panic("a reply lacks {expected}") }
}
