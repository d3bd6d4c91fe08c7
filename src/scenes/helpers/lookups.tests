// Asks the server what many tests want to know.
import server/scenarios { Reply }
import ./replies { column, fields_in, refusal_in }
import ./requests { as_office, get }

pub fn family_of(id: Str) -> Text { get("/filings/{id}").text_at("family") }

// The verdict on each citation of this filing.
pub fn verdicts_on(id: Str) -> Text { column(get("/filings/{id}/cited-by"), "verdict") }

// How many families cite this one, by examiners and by anyone.
pub fn totals_of(id: Str) -> (Int, Int) {
  reply = get("/families/{id}")
  (reply.int_at("examiners.cited_by"), reply.int_at("anyone.cited_by"))
}

pub fn search(query: Str) -> Reply { get("/prior-art?{query}") }

// The families that a search lists.
pub fn found_by(query: Str) -> Text { column(search(query), "family") }

// The families that a search lists, and each one's `together`.
pub fn found_together(query: Str) -> Text {
  "{found_by(query)}: {column(search(query), "together")}"
}

pub fn refusal_of(query: Str) -> Text { refusal_in(search(query)) }

pub fn office_search(query: Str, code: Str = "US") -> Reply {
  as_office(code).get("/office/prior-art?{query}")
}

// These fields of an office's search, and then the families that it lists.
pub fn found_for(query: Str, code: Str = "US", fields: Str = "before") -> Text {
  reply = office_search(query, code)
  "{fields_in(reply, fields)}: {column(reply, "family")}"
}
