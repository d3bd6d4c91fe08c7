// The library's own tests, which find each route and call it with generated requests.
import server/access_test { Customer }
import server/request_search
import server/scenarios
import /src/main { with_server }
import ./helpers/lookups { office_search }
import ./helpers/records { citation, filing, transfer }
import ./helpers/requests {
  as_office, post_citations, post_filings, post_link, withdraw_citations, withdraw_link,
}

with scenarios

// One office, which has sent each kind of request. Only its unpublished filing bears `name`.
fn set_up_office(name: Str) -> Customer {
  code = if name == access_test.names[0] { "EP" } else { "US" }
  (secret, first, second) = ("{code}{name.upper_ascii()}", "{code}1", "{code}2")
  transfers = [transfer("2015-01-01", ["Acme"]), transfer("2016-01-01", ["Bolt"])]
  post_filings([
    filing(secret, published: none, owners: [name], transfers: transfers),
    filing(first),
    filing(second),
  ])
  for id in [secret, first] {
    post_link(id, second)
    withdraw_link(id, second)
    post_citations([citation(id, second), citation(id, second, source: "applicant")])
    withdraw_citations([citation(id, second, source: "applicant")])
  }

  post_link(secret, first)
  for path in ["", "/links", "/citations"] {
    expect as_office(code).get("/office/filings/{secret}{path}").status() == 200
  }

  expect office_search("for={secret}&field=H04&before=2021-01-01", code).status() == 200
  Customer { people: [as_office(code)] }
}

test "each office route keeps offices apart" {
  set_time_limit(5m)
  access_test.run(with_server, set_up_office, [
    :shared("/filings/*"),
    :shared("/families/*"),
    :shared("/rankings"),
    :shared("/revivals"),
    :shared("/prior-art"),
    :shared_reply("GET /office/prior-art"),  // It lists every office's published families.
  ])
}

// This sends thousands of generated requests, and fails if one breaks a rule or gets a 500.
test "no sequence of requests breaks a rule" (seed: request_search.Seed) {
  set_time_limit(5m)
  request_search.run(with_server, seed, set_up_office)
}
