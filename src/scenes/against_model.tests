// Plays random histories on both the server and the plain model, and compares their answers.
import random
import server/scenarios
import /src/main { with_server }
import /src/model { Model }
import ./helpers/comparisons { compare_citations, compare_search, compare_with }
import ./helpers/histories {
  random_bursts, random_doubtful_citations, random_office_search, random_post,
  random_post_to_search, random_relatives, random_search,
}
import ./helpers/requests { play }

with scenarios

// The model knows only what stands posted, and skips what's unpublished. So this also shows that
// neither the order of the posts nor an unpublished filing makes any difference.
test "readers see what a plain model works out from scratch" (seed: u64) {
  set_time_limit(5m)
  with_server(() => {
    var rng = random.new(seed), model = Model {}
    for step in 1..=60 {
      play(random_post(edit rng, model), edit model)
      if step % 20 == 0 { compare_with(model) }
    }
  })
}

test "a batch of citations is refused just when a plain model says, and for its reason" (
  seed: u64,
) {
  set_time_limit(5m)
  with_server(() => {
    var rng = random.new(seed), model = Model {}
    for _ in 0..40 {
      play(random_post(edit rng, model), edit model)
      (code, batch) = random_doubtful_citations(edit rng)
      compare_citations(code, batch, edit model)
    }

    compare_with(model)
  })
}

test "revivals are those of a plain model, in each field and as of each date" (seed: u64) {
  set_time_limit(5m)
  with_server(() => {
    var rng = random.new(seed), model = Model {}
    for post in random_bursts(edit rng) { play(post, edit model) }
    compare_with(model)
  })
}

test "a search gives what a plain model does, or its refusal" (seed: u64) {
  set_time_limit(5m)
  with_server(() => {
    var rng = random.new(seed), model = Model {}
    for step in 1..=60 {
      play(random_post_to_search(edit rng, model), edit model)
      if step % 10 != 0 { continue }
      for by in ["examiners", "anyone"] {
        view = model.view(by)
        for _ in 0..10 { compare_search(view, by, random_search(edit rng)) }
      }
    }
  })
}

test "an office's search gives what a plain model does, or its refusal" (seed: u64) {
  set_time_limit(5m)
  with_server(() => {
    var rng = random.new(seed), model = Model {}
    for post in random_relatives(edit rng) { play(post, edit model) }
    for _ in 0..4 {
      for by in ["examiners", "anyone"] {
        view = model.view(by)
        for _ in 0..15 { compare_search(view, by, random_office_search(edit rng)) }
      }

      for _ in 0..10 { play(random_post_to_search(edit rng, model), edit model) }
    }
  })
}
