// The query names and cursors that the lists take.
import server/scenarios
import /src/main { with_server }
import ./helpers/lookups { office_search, refusal_of }
import ./helpers/records { citation, filing }
import ./helpers/replies { column, refusal_in }
import ./helpers/requests { as_office, get, post_citations, post_filings, post_link }

with scenarios

// Each route that gives a list, with the terms that it needs, and all that it takes besides `from`
// and `limit`. ID stands for a filing.
table ListRoute | path: Str                          | names: Str {
  own_links     | "/office/filings/ID/links?"        | ""
  own_citations | "/office/filings/ID/citations?"    | ""
  own_search    | "/office/prior-art?for=ID&field=H" | "by before for field known"
  citations     | "/filings/ID/cited-by?"            | ""
  citing        | "/families/ID/cited-by?"           | "by"
  companions    | "/families/ID/cited-with?"         | "by at_least"
  ranking       | "/rankings?year=2010&field=H04L"   | "by year field"
  revivals      | "/revivals?"                       | "by field as_of"
  search        | "/prior-art?for=ID&field=H"        | "by before for field known"
}

// A good value for each name that any list takes.
const good_terms: List<(Text, Text)> = [
  ("from", "1"),
  ("limit", "5"),
  ("by", "anyone"),
  ("before", "2021-01-01"),
  ("for", "US1"),
  ("field", "H04L"),
  ("known", "EP1"),
  ("at_least", "1"),
  ("year", "2010"),
  ("as_of", "2021-01-01"),
]

test "a misspelt term is refused, after a missing token and before an unknown id" {
  with_server(() => {
    post_filings(["EP1", "EP2"].map(id => filing(id)))
    post_filings(["US2", "JP8"].map(id => filing(id, published: none)))
    expect refusal_of("for=EP2&field=H04&befor=2000-01-01") == "400 bad_request befor"
    query = "for=US2&field=H04&befor=2000-01-01"
    expect refusal_in(office_search(query)) == "400 bad_request befor"
    expect get("/office/prior-art?{query}").status() == 401

    for (path, name) in [
      ("/rankings?year=2005&field=H04L&bye=anyone&lmit=5", "bye"),
      ("/revivals?asof=2020-01-01", "asof"),
      ("/filings/EP1/cited-by?by=anyone", "by"),
      ("/families/JP8/cited-with?atleast=1", "atleast"),
      ("/families/JP99/cited-with?atleast=1", "atleast"),
    ] {
      expect refusal_in(get(path)) == "400 bad_request {name}"
    }

    expect get("/rankings?year=2005&field=H04L&by=anyone&limit=5&from=").status() == 200
    expect get("/families/EP1?by=anyone").status() == 200
  })
}

test "each list takes just its own names, and refuses the first other one whatever its id" {
  set_time_limit(120s)
  route = each(ListRoute.all)
  with_server(() => {
    post_filings([filing("US1"), filing("EP1"), filing("EP2", published: none)])
    (us, path) = (as_office("US"), route.path.replace("ID", "US1"))
    taken = "{route.names} from limit".words().list()
    var others: List<Text> = ["for_filing", "examined", "id", "é"]
    for (name, value) in good_terms {
      others.extend([name.upper_ascii(), name[1..], "{name}s"])
      if not taken.has(name) {
        others.push(name)
      } else if not path.contains("{name}=") {
        expect us.get("{path}&{name}={value}").status() == 200
      }
    }

    for id in ["US1", "US7", "EP1", "EP2"] {
      for name in others {
        asked =
          "{route.path.replace("ID", id)}&{name.percent_encode()}{["=1", "=", ""][name.size % 3]}"
        expect refusal_in(us.get("{asked}&aaa=1")) == "400 bad_request {name}"
        expect get(asked).status() == if path.starts_with("/office") { 401 } else { 400 }
      }
    }

    // A name that's written with an escape is the same name, so its value isn't ignored.
    expect refusal_in(us.get("{path}&%6Cimit=0")) == "400 bad_request limit"
    expect us.get("{path}&&%6Cimit=1&").status() == 200
    expect ["=1", "%FF=1", "%=1"].all(term => us.get("{path}&{term}").status() == 400)
  })
}

test "a name that's given twice is refused" {
  with_server(() => {
    expect refusal_of("before=2000-01-01&before=2027-01-01&field=H04") == "400 bad_request before"
    expect refusal_in(get("/rankings?year=2005&field=H04L&field=G06F")) == "400 bad_request field"
  })
}

test "a cursor for a family's citers gives the first page once the family is renamed" {
  with_server(() => {
    post_filings([filing("EP1", "2004-01-01", "2006-09-06")])
    post_filings(["EP2", "US1", "US2"].map(id => filing(id, "2005-03-01", "2006-09-06")))
    post_citations(["US1", "US2"].map(id => citation(id, "EP2", "2010-01-01")))
    first_page = "/families/EP2/cited-by?limit=1"
    second_page = "{first_page}&from={get(first_page).text_at("next")}"
    expect column(get(second_page), "family") == "US2"

    post_link("EP2", "EP1")
    expect column(get(second_page), "family") == "US1"
  })
}
