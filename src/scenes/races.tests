// Posts and searches that arrive at once. faults.tests has posts that race through a crash.
import tasks
import server/scenarios { set_disk_fault }
import /src/main { with_server }
import ./helpers/lookups { family_of, found_for, found_together, search, totals_of }
import ./helpers/records { citation, filing, link }
import ./helpers/requests { as_office, post_citations, post_filings, post_link, send_all, send_as }

with scenarios

test "links, citations and a publication that arrive at once are counted once" {
  with_server(() => {
    post_filings([filing("EP1"), filing("EP2", published: none), filing("US1"), filing("US2")])
    simulate(
      only: [],
      () => tasks.all(
        () => post_link("EP2", "EP1"),
        () => post_link("US1", "US2"),
        () => post_citations([citation("US1", "EP1"), citation("US2", "EP2")]),
        () => post_filings([filing("EP2")]),
      ),
    )

    expect totals_of("EP2") == (1, 1) and family_of("EP2") == "EP1"
  })
}

// Work takes no time in a scene, so a slow disk stands in for long posts.
test "posts that have waited for minutes get their usual answers" {
  with_server(() => {
    set_disk_fault(:slow(10s))
    began = Clock.monotonic()
    statuses = tasks.map_index(20, n => {
      office = as_office(["EP", "US"][n % 2]).with_timeout(15m)
      send_as(office, :filings([filing(["EP{n}", "US{n}", "EP{n}", "EP{n}"][n % 4])])).status()
    })

    expect Clock.monotonic() - began > 2m
    expect statuses == List.filled_by(20, n => if n % 4 == 3 { 403 } else { 204 })
    expect search("before=2021-01-01&field=H").int_at("items.size") == 15
  })
}

test "a search that races a merge sees all of it or none" {
  with_server(() => {
    _ = send_all([
      :filings(["EP1", "EP2"].map(id => filing(id))),
      :filings(["US1", "US2"].map(id => filing(id))),
      :citations(["US1", "US2"].flat_map(id => [citation(id, "EP1"), citation(id, "EP2")])),
    ])

    query = "before=2021-01-01&known=EP1"
    apart = search(query).body
    (first, _, second) = simulate(
      only: [],
      () => tasks.all(() => search(query), () => post_link("US2", "US1"), () => search(query)),
    )

    expect found_together(query) == "EP2: 1"
    merged = search(query).body
    expect [first.body, second.body].all(body => body == apart or body == merged)
  })
}

test "an office's search that races a batch of links sees all of it or none" {
  with_server(() => {
    _ = send_all([
      :filings([filing("EP1", filed: "2001-01-01"), filing("EP2")]),
      :filings(["US1", "US2"].map(id => filing(id, published: none))),
    ])

    query = "for=US1&field=H&before=2021-01-01"
    (first, _, second) = simulate(
      only: [],
      () => tasks.all(
        () => found_for(query),
        () => send_all([:links([link("US1", "EP2"), link("US1", "US2"), link("US2", "EP1")])]),
        () => found_for(query),
      ),
    )

    expect found_for(query) == "2021-01-01: "
    expect [first, second].all(found => found is "2021-01-01: EP1 EP2" | "2021-01-01: ")
  })
}
