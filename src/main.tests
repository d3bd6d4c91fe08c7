// These tests run the real server on a simulated network, disk and clock, on 2027-03-01.
import random
import tasks
import server/access_test { Customer }
import server/request_search
import server/scenarios { anonymous, power_loss, set_disk_fault, start }
import server/two_worlds
import ./model { Model, Post }
import ./scenes/helpers/comparisons {
  compare_citations, compare_search, compare_with, stands_posted,
}
import ./scenes/helpers/histories {
  posts_without_secrets, random_bursts, random_doubtful_citations, random_office_search,
  random_post, random_post_to_search, random_relatives, random_search,
}
import ./scenes/helpers/lookups {
  family_of, found_for, found_together, office_search, search, totals_of,
}
import ./scenes/helpers/records { citation, filing, link, recently, transfer }
import ./scenes/helpers/replies { column, refusal_in }
import ./scenes/helpers/requests {
  as_office, get, play, post_citations, post_filings, post_link, send, send_all, send_as, token_of,
  withdraw_citations, withdraw_link,
}

with scenarios

// EP, US and JP have tokens.
pub fn with_server(scene: fn()) { with_server_on([], scene) }

// `files` has the path and the bytes of each file that the disk starts with.
pub fn with_server_on(files: [(Str, [u8])], scene: fn()) {
  tokens = ["EP", "US", "JP"].map(code => "{code}:{token_of(code)}").join(",")
  scenarios.run(main, settings: ["OFFICE_TOKENS={tokens}"], files: files, scene)
}

test "only its own office can tell that an unpublished filing exists" {
  with_server(() => {
    post_filings([filing("EP1", published: none)])
    expect as_office("EP").get("/office/filings/EP1").text_at("title") == "Title of EP1"
    expect as_office("EP").get("/office/filings/EP2").status() == 404
    for id in ["EP1", "EP2"] {
      expect get("/filings/{id}").status() == 404
      expect get("/office/filings/{id}").status() == 401
      expect as_office("US").get("/office/filings/{id}").status() == 403
    }
  })
}

test "nobody else can tell that an office has an unpublished filing" {
  set_time_limit(5m)
  two_worlds.run(with_server, worlds => {
    (ep, us) = (as_office("EP"), as_office("US"))
    post_filings(["EP1", "US1", "US2", "US3"].map(id => filing(id)))
    post_citations([citation("US1", "EP1"), citation("US2", "EP1"), citation("US2", "EP9")])

    // If it were published, it would merge two families, change their year and be cited by a third.
    _ = worlds.secretly(owner: ep, outsiders: [us, anonymous()], () => {
      post_filings([filing("EP9", filed: "2001-01-01", published: none)])
      post_link("EP9", "EP1")
      post_link("EP9", "US3")
      send_as(ep, :citations([citation("EP9", "US1"), citation("EP9", "US2")]))
    })

    post_link("US1", "EP9")
    post_citations([citation("US3", "EP9")])
    for date in ["2000-12-31", "2001-01-01"] {
      expect send_as(us, :citations([citation("EP9", "US3", date)])).status() == 403
      expect refusal_in(send_as(us, :citations([citation("US3", "EP9", date)])))
        == "400 before_filing citations[0]"
    }

    post_filings([filing("US3", filed: "2009-01-01")])
    worlds.also_get([
      "/rankings?year=2001&field=H04L",
      "/rankings?year=2010&field=H04L&limit=1",
      "/families/US1/cited-with?at_least=1",
      "/families/EP9",
      "/prior-art?before=2030-01-01&field=H",
      "/prior-art?before=2030-01-01&known=US1",
      "/prior-art?for=EP1&field=H",
      "/prior-art?for=EP9&field=H",
      "/prior-art?for=EP1&known=US1,EP9",
      "/office/prior-art?for=US1&field=H",
      "/office/prior-art?for=US3&field=H&before=2030-01-01",
      "/office/prior-art?for=EP9&field=H",
      "/office/prior-art?for=US1&known=US2,EP9",
      "/office/filings/EP9",
    ])
  })
}

// What outsiders ask for, besides each route with each id.
const prying_paths: List<Text> = [
  "/rankings?year=2001&field=H04L",
  "/rankings?year=2010&field=H04L&limit=1",
  "/rankings?year=2010&field=H04L&by=anyone",
  "/rankings?year=2017&field=H04&by=anyone&limit=1",
  "/families/US1/cited-with?at_least=1&by=anyone",
  "/filings/US1/cited-by?limit=1",
  "/revivals?by=anyone",
  "/prior-art?before=2030-01-01&field=H&by=anyone",
  "/prior-art?before=2030-01-01&known=US1,US2&by=anyone",
  "/prior-art?for=EP1&field=H",
  "/prior-art?for=EP2&field=H",
  "/prior-art?for=US1&known=US2,EP2",
  "/office/prior-art?for=US1&field=H",
  "/office/prior-art?for=US1&field=H&before=2030-01-01",
  "/office/prior-art?for=US2&field=H&before=2030-01-01",
  "/office/prior-art?for=US3&field=H&before=2030-01-01",
  "/office/prior-art?for=US1&known=US2,EP2",
  "/office/prior-art?for=EP2&field=H",
  "/families/EP2",
  "/office/filings/EP2",
]

test "nobody else can tell that an unpublished filing was in a batch with published ones" {
  set_time_limit(5m)
  two_worlds.run(with_server, worlds => {
    post_filings(["US1", "US2", "US3"].map(id => filing(id)))
    (first, last) = (filing("EP1"), filing("EP3"))
    secret = filing("EP2", filed: "2001-01-01", published: none)
    (kept_link, wrong_link) = (link("EP3", "US3"), link("EP3", "US2"))
    (kept_citation, wrong_citation) =
      (citation("EP1", "US1", recently), citation("EP3", "US1", recently))
    _ = worlds.secretly_either(
      owner: as_office("EP"),
      outsiders: [as_office("US"), anonymous()],
      () => send_all([
        :filings([first, secret, last]),
        :links([link("EP2", "EP1"), kept_link, link("EP3", "EP2"), link("EP2", "US2"), wrong_link]),
        :citations([
          citation("EP2", "US1", recently),
          kept_citation,
          citation("EP1", "EP2", recently),
          citation("EP2", "US2", recently),
          wrong_citation,
        ]),
        :withdrawn_links([link("EP2", "US2"), wrong_link]),
        :withdrawn_citations([citation("EP2", "US2", recently), wrong_citation]),
      ]),
      () => send_all([
        :filings([first, last]),
        :links([kept_link, wrong_link]),
        :citations([kept_citation, wrong_citation]),
        :withdrawn_links([wrong_link]),
        :withdrawn_citations([wrong_citation]),
      ]),
    )

    _ = send_all([
      :links([link("US1", "EP2"), link("US2", "US3")]),
      :citations([citation("US2", "EP2", recently), citation("US2", "EP1", recently)]),
    ])
    worlds.also_get(prying_paths)
  })
}

test "a filing that's taken back leaves no trace that it was ever published" {
  set_time_limit(5m)
  two_worlds.run(with_server, worlds => {
    post_filings(["EP1", "EP3", "US1", "US2", "US3"].map(id => filing(id)))
    post_citations(["US1", "US2", "US3"].map(id => citation(id, "EP2", recently)))
    post_citations([citation("EP1", "EP3"), citation("EP1", "US1"), citation("EP3", "US1")])

    // While it's published, it merges two families, names them, changes their year and revives
    // them.
    _ = worlds.secretly(owner: as_office("EP"), outsiders: [as_office("US"), anonymous()], () => {
      _ = send_all([
        :filings([filing("EP2", filed: "2001-01-01")]),
        :links([link("EP2", "EP1"), link("EP2", "EP3")]),
        :citations([citation("EP2", "US1", recently), citation("EP2", "US2", recently)]),
      ])
      expect column(as_office("EP").get("/revivals"), "family") == "EP2"
      send_all([:filings([filing("EP2", published: none)])])
    })

    post_link("US1", "EP2")
    withdraw_citations([citation("US3", "EP2", recently)])
    worlds.also_get(prying_paths)
  })
}

test "outsiders can't tell a random history from its outcome posted without the secrets" {
  set_time_limit(5m)
  var rng = random.new(u64(each(0..4))), model = Model {}, history = List<Post>()
  for step in 1..=40 {
    // The last post makes sure that there's a secret.
    post = if step < 40 {
      random_post(edit rng, model)
    } else {
      :filings([filing("EP2", published: none)])
    }

    model.apply(post)
    history.push(post)
  }

  two_worlds.run(with_server, worlds => {
    _ = worlds.secretly_either(
      owner: as_office("EP"),
      outsiders: [as_office("US"), anonymous()],
      () => send_all(history),
      () => send_all(posts_without_secrets(model)),
    )

    worlds.also_get(prying_paths)
  })
}

test "another office's cursor doesn't lead to that office's records" {
  with_server(() => {
    for id in ["EP1", "US1"] {
      _ = send_all([
        :filings([filing(id, published: none)]),
        :links(["JP1", "JP2"].map(other => link(id, other))),
        :citations(["JP1", "JP2"].map(other => citation(id, other))),
      ])
    }

    for (own, other) in [("EP", "US"), ("US", "EP")] {
      for list in ["links", "citations"] {
        cursor = as_office(other).get("/office/filings/{other}1/{list}?limit=1").text_at("next")
        reply = as_office(own).get("/office/filings/{own}1/{list}?from={cursor}")
        expect not reply.json_at("items").contains(other)
      }
    }
  })
}

test "links, citations and a publication that arrive at once are counted once" {
  with_server(() => {
    post_filings([filing("EP1"), filing("EP2", published: none), filing("US1"), filing("US2")])
    simulate(
      only: [],
      () => tasks.all(
        () => post_link("EP2", "EP1"),
        () => post_link("US1", "US2"),
        () => post_citations([citation("US1", "EP1"), citation("US2", "EP2")]),
        () => post_filings([filing("EP2")]),
      ),
    )

    expect totals_of("EP2") == (1, 1) and family_of("EP2") == "EP1"
  })
}

// Work takes no time in a scene, so a slow disk stands in for long posts.
test "posts that have waited for minutes get their usual answers" {
  with_server(() => {
    set_disk_fault(:slow(10s))
    began = Clock.monotonic()
    statuses = tasks.map_index(20, n => {
      office = as_office(["EP", "US"][n % 2]).with_timeout(15m)
      send_as(office, :filings([filing(["EP{n}", "US{n}", "EP{n}", "EP{n}"][n % 4])])).status()
    })

    expect Clock.monotonic() - began > 2m
    expect statuses == List.filled_by(20, n => if n % 4 == 3 { 403 } else { 204 })
    expect search("before=2021-01-01&field=H").int_at("items.size") == 15
  })
}

test "whatever fails while offices post at once, each post is whole, and kept if acknowledged" {
  set_time_limit(5m)
  codes: List<Str> = ["EP", "US", "JP"]
  with_server(() => {
    replies = simulate(
      () => tasks.map(
        codes,
        code => send_as(as_office(code), :filings([filing("{code}1"), filing("{code}2")])),
      )
    )

    power_loss()
    start([])
    for n, code in codes {
      saved = [1, 2].count(number => get("/filings/{code}{number}").status() == 200)
      expect saved == 2 or (saved == 0 and replies[n].end is not :status(204))
    }
  })
}

test "a search that races a merge sees all of it or none" {
  with_server(() => {
    _ = send_all([
      :filings(["EP1", "EP2"].map(id => filing(id))),
      :filings(["US1", "US2"].map(id => filing(id))),
      :citations(["US1", "US2"].flat_map(id => [citation(id, "EP1"), citation(id, "EP2")])),
    ])

    query = "before=2021-01-01&known=EP1"
    apart = search(query).body
    (first, _, second) = simulate(
      only: [],
      () => tasks.all(() => search(query), () => post_link("US2", "US1"), () => search(query)),
    )

    expect found_together(query) == "EP2: 1"
    merged = search(query).body
    expect [first.body, second.body].all(body => body == apart or body == merged)
  })
}

test "an office's search that races a batch of links sees all of it or none" {
  with_server(() => {
    _ = send_all([
      :filings([filing("EP1", filed: "2001-01-01"), filing("EP2")]),
      :filings(["US1", "US2"].map(id => filing(id, published: none))),
    ])

    query = "for=US1&field=H&before=2021-01-01"
    (first, _, second) = simulate(
      only: [],
      () => tasks.all(
        () => found_for(query),
        () => send_all([:links([link("US1", "EP2"), link("US1", "US2"), link("US2", "EP1")])]),
        () => found_for(query),
      ),
    )

    expect found_for(query) == "2021-01-01: "
    expect [first, second].all(found => found is "2021-01-01: EP1 EP2" | "2021-01-01: ")
  })
}

// This runs many times, with a crash, a power loss, a full disk or a failed sync at each step.
test "whatever fails, a batch is saved whole or not at all, and is kept if it was acknowledged" {
  set_time_limit(5m)
  with_server(() => {
    post_filings(["EP1", "EP2", "US1"].map(id => filing(id)))
    batch = [citation("US1", "EP1"), citation("US1", "EP2")]
    reply = simulate(() => send_as(as_office("US"), :citations(batch)))

    saved = as_office("US").get("/office/filings/US1/citations").int_at("items.size")
    expect saved == 2 or (saved == 0 and reply.end is not :status(204))
    expect ["EP1", "EP2"].all(id => totals_of(id) == (saved / 2, saved / 2))

    // An office that got no reply can't tell what was saved, so it posts the batch again.
    expect send_as(as_office("US"), :citations(batch)).status() == 204
    expect ["EP1", "EP2"].all(id => totals_of(id) == (1, 1))
  })
}

// Sends a post while the server crashes or its disk fails. Before it, EP2 holds a family of three
// together, EP4 and each US filing stand alone, and EP10 would join EP4 to US3 if it were
// published.
fn send_under_faults(post: Post) {
  with_server(() => {
    var before = Model {}
    play(
      :filings(
        ["EP1", "EP2", "EP3", "EP4"].map(id => filing(id)) + [filing("EP10", published: none)]
      ),
      edit before,
    )
    play(:filings(["US1", "US2", "US3"].map(id => filing(id))), edit before)
    play(:links([link("EP1", "EP2"), link("EP2", "EP3")]), edit before)
    play(:links([link("EP10", "EP4"), link("EP10", "US3")]), edit before)
    for cited in ["EP2", "EP3", "EP4", "EP10"] {
      play(:citations(["US1", "US2", "US3"].map(id => citation(id, cited, recently))), edit before)
    }

    var after = copy before
    after.apply(post)
    reply = simulate(() => send(post))
    is_saved = stands_posted(after)
    expect is_saved or reply.end is not :status(204)
    compare_with(if is_saved { after } else { before })

    // The office posts it again. A restart then has to rebuild every index from what was synced.
    expect send(post).status() == 204
    power_loss()
    start([])
    compare_with(after)
  })
}

test "whatever fails, a merge is saved with all that follows from it, or not at all" {
  set_time_limit(5m)
  send_under_faults(:links([link("US1", "US2"), link("US3", "EP3")]))
}

test "whatever fails, a split is saved with all that follows from it, or not at all" {
  set_time_limit(5m)
  send_under_faults(:withdrawn_links([link("EP1", "EP2"), link("EP2", "EP3")]))
}

test "whatever fails, a filing is taken back with all that follows from it, or not at all" {
  set_time_limit(5m)
  send_under_faults(:filings([filing("EP2", published: none)]))
}

test "whatever fails, a batch that publishes, sells and takes back is saved whole or not at all" {
  set_time_limit(5m)
  sold = filing("EP3", transfers: [transfer("2025-01-01", ["Owner of US1"])])
  send_under_faults(:filings([filing("EP10"), sold, filing("EP1", published: none)]))
}

// One office, which has sent each kind of request. Only its unpublished filing bears `name`.
fn set_up_office(name: Str) -> Customer {
  code = if name == access_test.names[0] { "EP" } else { "US" }
  (secret, first, second) = ("{code}{name.upper_ascii()}", "{code}1", "{code}2")
  transfers = [transfer("2015-01-01", ["Acme"]), transfer("2016-01-01", ["Bolt"])]
  post_filings([
    filing(secret, published: none, owners: [name], transfers: transfers),
    filing(first),
    filing(second),
  ])
  for id in [secret, first] {
    post_link(id, second)
    withdraw_link(id, second)
    post_citations([citation(id, second), citation(id, second, source: "applicant")])
    withdraw_citations([citation(id, second, source: "applicant")])
  }

  post_link(secret, first)
  for path in ["", "/links", "/citations"] {
    expect as_office(code).get("/office/filings/{secret}{path}").status() == 200
  }

  expect office_search("for={secret}&field=H04&before=2021-01-01", code).status() == 200
  Customer { people: [as_office(code)] }
}

test "each office route keeps offices apart" {
  set_time_limit(5m)
  access_test.run(with_server, set_up_office, [
    :shared("/filings/*"),
    :shared("/families/*"),
    :shared("/rankings"),
    :shared("/revivals"),
    :shared("/prior-art"),
    :shared_reply("GET /office/prior-art"),  // It lists every office's published families.
  ])
}

// This sends thousands of generated requests, and fails if one breaks a rule or gets a 500.
test "no sequence of requests breaks a rule" (seed: request_search.Seed) {
  set_time_limit(5m)
  request_search.run(with_server, seed, set_up_office)
}

// The model knows only what stands posted, and skips what's unpublished. So this also shows that
// neither the order of the posts nor an unpublished filing makes any difference.
test "readers see what a plain model works out from scratch" (seed: u64) {
  set_time_limit(5m)
  with_server(() => {
    var rng = random.new(seed), model = Model {}
    for step in 1..=60 {
      play(random_post(edit rng, model), edit model)
      if step % 20 == 0 { compare_with(model) }
    }
  })
}

test "a batch of citations is refused just when a plain model says, and for its reason" (
  seed: u64,
) {
  set_time_limit(5m)
  with_server(() => {
    var rng = random.new(seed), model = Model {}
    for _ in 0..40 {
      play(random_post(edit rng, model), edit model)
      (code, batch) = random_doubtful_citations(edit rng)
      compare_citations(code, batch, edit model)
    }

    compare_with(model)
  })
}

test "revivals are those of a plain model, in each field and as of each date" (seed: u64) {
  set_time_limit(5m)
  with_server(() => {
    var rng = random.new(seed), model = Model {}
    for post in random_bursts(edit rng) { play(post, edit model) }
    compare_with(model)
  })
}

test "a search gives what a plain model does, or its refusal" (seed: u64) {
  set_time_limit(5m)
  with_server(() => {
    var rng = random.new(seed), model = Model {}
    for step in 1..=60 {
      play(random_post_to_search(edit rng, model), edit model)
      if step % 10 != 0 { continue }
      for by in ["examiners", "anyone"] {
        view = model.view(by)
        for _ in 0..10 { compare_search(view, by, random_search(edit rng)) }
      }
    }
  })
}

test "an office's search gives what a plain model does, or its refusal" (seed: u64) {
  set_time_limit(5m)
  with_server(() => {
    var rng = random.new(seed), model = Model {}
    for post in random_relatives(edit rng) { play(post, edit model) }
    for _ in 0..4 {
      for by in ["examiners", "anyone"] {
        view = model.view(by)
        for _ in 0..15 { compare_search(view, by, random_office_search(edit rng)) }
      }

      for _ in 0..10 { play(random_post_to_search(edit rng, model), edit model) }
    }
  })
}
