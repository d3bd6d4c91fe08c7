// A post is saved whole or not at all, and stays saved once it's acknowledged. Each test runs many
// times, with a crash, a power loss, a full disk or a failed sync at each step.
import tasks
import server/scenarios { power_loss, start }
import /src/main { with_server }
import /src/model { Model, Post }
import ./helpers/comparisons { compare_with, stands_posted }
import ./helpers/lookups { totals_of }
import ./helpers/records { citation, filing, link, recently, transfer }
import ./helpers/requests { as_office, get, play, post_filings, send, send_as }

with scenarios

// Sends a post while the server crashes or its disk fails. Before it, EP2 holds a family of three
// together, EP4 and each US filing stand alone, and EP10 would join EP4 to US3 if it were
// published.
fn send_under_faults(post: Post) {
  with_server(() => {
    var before = Model {}
    play(
      :filings(
        ["EP1", "EP2", "EP3", "EP4"].map(id => filing(id)) + [filing("EP10", published: none)]
      ),
      edit before,
    )
    play(:filings(["US1", "US2", "US3"].map(id => filing(id))), edit before)
    play(:links([link("EP1", "EP2"), link("EP2", "EP3")]), edit before)
    play(:links([link("EP10", "EP4"), link("EP10", "US3")]), edit before)
    for cited in ["EP2", "EP3", "EP4", "EP10"] {
      play(:citations(["US1", "US2", "US3"].map(id => citation(id, cited, recently))), edit before)
    }

    var after = copy before
    after.apply(post)
    reply = simulate(() => send(post))
    is_saved = stands_posted(after)
    expect is_saved or reply.end is not :status(204)
    compare_with(if is_saved { after } else { before })

    // The office posts it again. A restart then has to rebuild every index from what was synced.
    expect send(post).status() == 204
    power_loss()
    start([])
    compare_with(after)
  })
}

test "whatever fails, a batch is saved whole or not at all, and is kept if it was acknowledged" {
  set_time_limit(5m)
  with_server(() => {
    post_filings(["EP1", "EP2", "US1"].map(id => filing(id)))
    batch = [citation("US1", "EP1"), citation("US1", "EP2")]
    reply = simulate(() => send_as(as_office("US"), :citations(batch)))

    saved = as_office("US").get("/office/filings/US1/citations").int_at("items.size")
    expect saved == 2 or (saved == 0 and reply.end is not :status(204))
    expect ["EP1", "EP2"].all(id => totals_of(id) == (saved / 2, saved / 2))

    // An office that got no reply can't tell what was saved, so it posts the batch again.
    expect send_as(as_office("US"), :citations(batch)).status() == 204
    expect ["EP1", "EP2"].all(id => totals_of(id) == (1, 1))
  })
}

test "whatever fails while offices post at once, each post is whole, and kept if acknowledged" {
  set_time_limit(5m)
  codes: List<Str> = ["EP", "US", "JP"]
  with_server(() => {
    replies = simulate(
      () => tasks.map(
        codes,
        code => send_as(as_office(code), :filings([filing("{code}1"), filing("{code}2")])),
      )
    )

    power_loss()
    start([])
    for n, code in codes {
      saved = [1, 2].count(number => get("/filings/{code}{number}").status() == 200)
      expect saved == 2 or (saved == 0 and replies[n].end is not :status(204))
    }
  })
}

test "whatever fails, a merge is saved with all that follows from it, or not at all" {
  set_time_limit(5m)
  send_under_faults(:links([link("US1", "US2"), link("US3", "EP3")]))
}

test "whatever fails, a split is saved with all that follows from it, or not at all" {
  set_time_limit(5m)
  send_under_faults(:withdrawn_links([link("EP1", "EP2"), link("EP2", "EP3")]))
}

test "whatever fails, a filing is taken back with all that follows from it, or not at all" {
  set_time_limit(5m)
  send_under_faults(:filings([filing("EP2", published: none)]))
}

test "whatever fails, a batch that publishes, sells and takes back is saved whole or not at all" {
  set_time_limit(5m)
  sold = filing("EP3", transfers: [transfer("2025-01-01", ["Owner of US1"])])
  send_under_faults(:filings([filing("EP10"), sold, filing("EP1", published: none)]))
}
