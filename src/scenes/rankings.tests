// Rankings, families that are cited together, and revivals.
import server/scenarios { wait }
import /src/main { with_server }
import ./helpers/records { citation, filing }
import ./helpers/replies { column }
import ./helpers/requests { get, post_citations, post_filings, post_link }

with scenarios

test "a family is ranked against those of its own year and field, by examiners unless asked" {
  with_server(() => {
    post_filings(["EP1", "EP2", "EP3"].map(id => filing(id)))
    post_filings([filing("EP4", field: "A61K"), filing("EP5", published: none)])
    post_filings(["US1", "US2"].map(id => filing(id, filed: "2011-01-01")))
    post_citations([citation("US1", "EP2"), citation("US1", "EP4"), citation("US2", "EP4")])
    post_citations(["US1", "US2"].map(id => citation(id, "EP3", source: "applicant")))

    path = "/rankings?year=2010&field=H04L"
    expect column(get(path), "family") == "EP2 EP1 EP3" and column(get(path), "rank") == "1 2 2"
    expect column(get("{path}&by=anyone"), "family") == "EP3 EP2 EP1"
    expect column(get("{path}&from={get("{path}&limit=2").text_at("next")}"), "rank") == "2"
    expect get("/families/EP2").json_at("anyone")
      == `{"cited_by":1,"rank":2,"out_of":3,"percentile":33.3,"times_average":1.00}`

    // The merged family takes its earliest filing's year, and leaves the other cohort.
    post_link("US2", "EP1")
    expect get("/families/US2").int_at("year") == 2010
    expect column(get("/rankings?year=2011&field=H04L"), "family") == "US1"
    expect column(get("/rankings?year=1066&field=H04L"), "family") == ""
    expect get("/rankings?year=2010").status() == 400
  })
}

test "families are cited together once for each family that cites both" {
  with_server(() => {
    post_filings(["EP1", "EP2", "EP3", "US1", "US2", "US3"].map(id => filing(id)))
    post_citations(["US1", "US2", "US3"].flat_map(id => [citation(id, "EP1"), citation(id, "EP3")]))
    post_citations([citation("US1", "EP2"), citation("US2", "EP2", source: "applicant")])

    path = "/families/EP1/cited-with"
    expect column(get(path), "family") == "EP3"
    expect column(get("{path}?at_least=1"), "together") == "3 1"
    expect column(get("{path}?by=anyone"), "family") == "EP3 EP2"
    expect column(get("{path}?by=anyone"), "together") == "3 2"

    post_link("US1", "US2")
    expect column(get("{path}?by=anyone&at_least=1"), "together") == "2 1"
    expect get("/families/EP9/cited-with").status() == 404
  })
}

test "an old family that's suddenly cited is a revival, until the burst is two years old" {
  with_server(() => {
    citing = ["US1", "US2", "US3", "US4"]
    post_filings(["EP1", "EP2"].map(id => filing(id)) + citing.map(id => filing(id)))
    post_citations(citing[..3].map(id => citation(id, "EP1", "2025-03-02")))
    post_citations(citing.map(id => citation(id, "EP2", "2026-01-01", "applicant")))
    expect column(get("/revivals"), "family") == "EP1"
    expect column(get("/revivals?by=anyone&field=H04L"), "family") == "EP2 EP1"
    expect column(get("/revivals?field=A61K"), "family") == ""

    wait(24h)
    expect column(get("/revivals"), "family") == ""
    expect column(get("/revivals?as_of=2027-03-01"), "recent") == "3"
    expect get("/revivals?as_of=0001-01-01").status() == 400
    expect get("/revivals?as_of=9999-12-31").status() == 200
  })
}
