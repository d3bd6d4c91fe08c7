// Starts the built server and calls it, for the scripts here and in slow/.
import exec
import json { Json }
import settings
import web

pub const token = "a-long-token-for-the-test"
pub const other_token = "a-long-token-for-another-office"
const batch_size = 1_000

pub data Filing is Json {
  id: Text,
  title: Text,
  field: Text,
  filed: Text,
  published: Text?,
  owners: List<Text>,
  transfers: List<Transfer> = [],
}

pub data Transfer is Json { date: Text, owners: List<Text> }
pub data Citation is Json { citing: Text, cited: Text, date: Text, source: Text }
pub data Link is Json { filing: Text, other: Text }

// Starts the server, and waits until it says that it's ready.
pub fn start() -> exec.Child {
  program = settings.program("PROGRAM") else panic("PROGRAM isn't set")
  options = exec.Start {
    output: :pipe,
    error: :inherit,
    overrides: exec.any_environment(),
    env: [exec.Variable { name: "OFFICE_TOKENS", value: "EP:{token},US:{other_token}" }],
  }

  :started(server) = exec.start(program, options) else panic("the server didn't start")
  if Exec.stream(server, :output)?.next() is none { panic("the server didn't start") }
  server
}

pub fn post_all<T: Json>(api: web.Client, list: Str, items: [T]) {
  for batch in items.chunks(batch_size) {
    body = "\{\"{list}\":{json.encode(batch)}}"
    _ = api.request("/office/{list}", web.Request {
      method: "POST",
      body: :bytes("application/json", copy body.bytes),
    })
  }
}

pub fn check(api: web.Client, path: Url, expected: Str) {
  body = api.get_json<json.RawJson>(path).text()
  if not body.contains(expected) { panic("a reply lacks {expected}") }
}
