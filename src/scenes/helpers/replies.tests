// Picks fields from a reply. They come as text with spaces between them and no quotes, so that a
// test can compare several with one string.
import server/scenarios { Reply, TestClient }

// `names` has spaces between them. `inside` is the path to a nested object, such as "items.0".
pub fn fields_in(reply: Reply, names: Str, inside: Str = "") -> Text {
  prefix = if inside == "" { "" } else { "{inside}." }
  names.words().map(name => reply.json_at("{prefix}{name}").replace("\"", "")).join(" ")
}

// These fields of each item in a page.
fn rows_in(reply: Reply, names: Str) -> List<Text> {
  List.filled_by(reply.int_at("items.size"), i => fields_in(reply, names, inside: "items.{i}"))
}

// One field of each item in a page.
pub fn column(reply: Reply, name: Str) -> Text { rows_in(reply, name).join(" ") }

// These fields of each item in a whole list. It's read two at a time, so that most lists have
// several pages.
pub fn all_rows(client: TestClient, path: Str, names: Str) -> List<Text> {
  separator = if path.has('?') { "&" } else { "?" }
  var rows = List<Text>(), from = ""
  loop {
    reply = client.get("{path}{separator}limit=2&from={from}")
    page = rows_in(reply, names)
    rows.extend(page)
    expect page.size <= 2 and rows.size <= 1_000
    if reply.json_at("next") == "null" { return rows }
    expect page.size == 2
    from = reply.text_at("next")
  }
}

// A refusal's code, and its field if it names one.
pub fn error_in(reply: Reply) -> Text {
  fields_in(reply, if reply.body.contains(`"field":`) { "error field" } else { "error" })
}

// The same, after its status.
pub fn refusal_in(reply: Reply) -> Text { "{reply.status()} {error_in(reply)}" }
