// Nobody but its own office can learn anything about an unpublished filing.
import random
import server/scenarios { anonymous }
import server/two_worlds
import /src/main { with_server }
import /src/model { Model, Post }
import ./helpers/histories { posts_without_secrets, random_post }
import ./helpers/records { citation, filing, link, recently }
import ./helpers/replies { column, refusal_in }
import ./helpers/requests {
  as_office, get, post_citations, post_filings, post_link, send_all, send_as, withdraw_citations,
}

with scenarios

// What outsiders ask for, besides each route with each id.
const prying_paths: List<Text> = [
  "/rankings?year=2001&field=H04L",
  "/rankings?year=2010&field=H04L&limit=1",
  "/rankings?year=2010&field=H04L&by=anyone",
  "/rankings?year=2017&field=H04&by=anyone&limit=1",
  "/families/US1/cited-with?at_least=1&by=anyone",
  "/filings/US1/cited-by?limit=1",
  "/revivals?by=anyone",
  "/prior-art?before=2030-01-01&field=H&by=anyone",
  "/prior-art?before=2030-01-01&known=US1,US2&by=anyone",
  "/prior-art?for=EP1&field=H",
  "/prior-art?for=EP2&field=H",
  "/prior-art?for=US1&known=US2,EP2",
  "/office/prior-art?for=US1&field=H",
  "/office/prior-art?for=US1&field=H&before=2030-01-01",
  "/office/prior-art?for=US2&field=H&before=2030-01-01",
  "/office/prior-art?for=US3&field=H&before=2030-01-01",
  "/office/prior-art?for=US1&known=US2,EP2",
  "/office/prior-art?for=EP2&field=H",
  "/families/EP2",
  "/office/filings/EP2",
]

test "only its own office can tell that an unpublished filing exists" {
  with_server(() => {
    post_filings([filing("EP1", published: none)])
    expect as_office("EP").get("/office/filings/EP1").text_at("title") == "Title of EP1"
    expect as_office("EP").get("/office/filings/EP2").status() == 404
    for id in ["EP1", "EP2"] {
      expect get("/filings/{id}").status() == 404
      expect get("/office/filings/{id}").status() == 401
      expect as_office("US").get("/office/filings/{id}").status() == 403
    }
  })
}

test "nobody else can tell that an office has an unpublished filing" {
  set_time_limit(5m)
  two_worlds.run(with_server, worlds => {
    (ep, us) = (as_office("EP"), as_office("US"))
    post_filings(["EP1", "US1", "US2", "US3"].map(id => filing(id)))
    post_citations([citation("US1", "EP1"), citation("US2", "EP1"), citation("US2", "EP9")])

    // If it were published, it would merge two families, change their year and be cited by a third.
    _ = worlds.secretly(owner: ep, outsiders: [us, anonymous()], () => {
      post_filings([filing("EP9", filed: "2001-01-01", published: none)])
      post_link("EP9", "EP1")
      post_link("EP9", "US3")
      send_as(ep, :citations([citation("EP9", "US1"), citation("EP9", "US2")]))
    })

    post_link("US1", "EP9")
    post_citations([citation("US3", "EP9")])
    for date in ["2000-12-31", "2001-01-01"] {
      expect send_as(us, :citations([citation("EP9", "US3", date)])).status() == 403
      expect refusal_in(send_as(us, :citations([citation("US3", "EP9", date)])))
        == "400 before_filing citations[0]"
    }

    post_filings([filing("US3", filed: "2009-01-01")])
    worlds.also_get([
      "/rankings?year=2001&field=H04L",
      "/rankings?year=2010&field=H04L&limit=1",
      "/families/US1/cited-with?at_least=1",
      "/families/EP9",
      "/prior-art?before=2030-01-01&field=H",
      "/prior-art?before=2030-01-01&known=US1",
      "/prior-art?for=EP1&field=H",
      "/prior-art?for=EP9&field=H",
      "/prior-art?for=EP1&known=US1,EP9",
      "/office/prior-art?for=US1&field=H",
      "/office/prior-art?for=US3&field=H&before=2030-01-01",
      "/office/prior-art?for=EP9&field=H",
      "/office/prior-art?for=US1&known=US2,EP9",
      "/office/filings/EP9",
    ])
  })
}

test "nobody else can tell that an unpublished filing was in a batch with published ones" {
  set_time_limit(5m)
  two_worlds.run(with_server, worlds => {
    post_filings(["US1", "US2", "US3"].map(id => filing(id)))
    (first, last) = (filing("EP1"), filing("EP3"))
    secret = filing("EP2", filed: "2001-01-01", published: none)
    (kept_link, wrong_link) = (link("EP3", "US3"), link("EP3", "US2"))
    (kept_citation, wrong_citation) =
      (citation("EP1", "US1", recently), citation("EP3", "US1", recently))
    _ = worlds.secretly_either(
      owner: as_office("EP"),
      outsiders: [as_office("US"), anonymous()],
      () => send_all([
        :filings([first, secret, last]),
        :links([link("EP2", "EP1"), kept_link, link("EP3", "EP2"), link("EP2", "US2"), wrong_link]),
        :citations([
          citation("EP2", "US1", recently),
          kept_citation,
          citation("EP1", "EP2", recently),
          citation("EP2", "US2", recently),
          wrong_citation,
        ]),
        :withdrawn_links([link("EP2", "US2"), wrong_link]),
        :withdrawn_citations([citation("EP2", "US2", recently), wrong_citation]),
      ]),
      () => send_all([
        :filings([first, last]),
        :links([kept_link, wrong_link]),
        :citations([kept_citation, wrong_citation]),
        :withdrawn_links([wrong_link]),
        :withdrawn_citations([wrong_citation]),
      ]),
    )

    _ = send_all([
      :links([link("US1", "EP2"), link("US2", "US3")]),
      :citations([citation("US2", "EP2", recently), citation("US2", "EP1", recently)]),
    ])
    worlds.also_get(prying_paths)
  })
}

test "a filing that's taken back leaves no trace that it was ever published" {
  set_time_limit(5m)
  two_worlds.run(with_server, worlds => {
    post_filings(["EP1", "EP3", "US1", "US2", "US3"].map(id => filing(id)))
    post_citations(["US1", "US2", "US3"].map(id => citation(id, "EP2", recently)))
    post_citations([citation("EP1", "EP3"), citation("EP1", "US1"), citation("EP3", "US1")])

    // While it's published, it merges two families, names them, changes their year and revives
    // them.
    _ = worlds.secretly(owner: as_office("EP"), outsiders: [as_office("US"), anonymous()], () => {
      _ = send_all([
        :filings([filing("EP2", filed: "2001-01-01")]),
        :links([link("EP2", "EP1"), link("EP2", "EP3")]),
        :citations([citation("EP2", "US1", recently), citation("EP2", "US2", recently)]),
      ])
      expect column(as_office("EP").get("/revivals"), "family") == "EP2"
      send_all([:filings([filing("EP2", published: none)])])
    })

    post_link("US1", "EP2")
    withdraw_citations([citation("US3", "EP2", recently)])
    worlds.also_get(prying_paths)
  })
}

test "outsiders can't tell a random history from its outcome posted without the secrets" {
  set_time_limit(5m)
  var rng = random.new(u64(each(0..4))), model = Model {}, history = List<Post>()
  for step in 1..=40 {
    // The last post makes sure that there's a secret.
    post = if step < 40 {
      random_post(edit rng, model)
    } else {
      :filings([filing("EP2", published: none)])
    }

    model.apply(post)
    history.push(post)
  }

  two_worlds.run(with_server, worlds => {
    _ = worlds.secretly_either(
      owner: as_office("EP"),
      outsiders: [as_office("US"), anonymous()],
      () => send_all(history),
      () => send_all(posts_without_secrets(model)),
    )

    worlds.also_get(prying_paths)
  })
}

test "another office's cursor doesn't lead to that office's records" {
  with_server(() => {
    for id in ["EP1", "US1"] {
      _ = send_all([
        :filings([filing(id, published: none)]),
        :links(["JP1", "JP2"].map(other => link(id, other))),
        :citations(["JP1", "JP2"].map(other => citation(id, other))),
      ])
    }

    for (own, other) in [("EP", "US"), ("US", "EP")] {
      for list in ["links", "citations"] {
        cursor = as_office(other).get("/office/filings/{other}1/{list}?limit=1").text_at("next")
        reply = as_office(own).get("/office/filings/{own}1/{list}?from={cursor}")
        expect not reply.json_at("items").contains(other)
      }
    }
  })
}
