import sim
import server/http

// The status of a post whose work takes this long, and is cut short if its time runs out.
fn status_after(work: Duration) -> Int {
  reply = tasks.limit_waits(time_limit, () => in_turn(() => {
    http.empty(if tasks.sleep(work) is :woke { 204 } else { 504 })
  })) catch e {
    return e.status
  }

  reply.status
}

test "a post waits up to ten minutes, and then has all of its two minutes" with Turns = new() {
  sim.set_max_delay(0ms)
  began = Clock.monotonic()
  ends = tasks.map_index(8, n => {
    _ = tasks.sleep(1s * n)
    (status_after(119s), (Clock.monotonic() - began).seconds())
  })

  expect ends[..6] == List.filled_by(6, n => (204, 119 * (n + 1)))
  expect ends[6..] == [(503, 606), (503, 607)]
}

test "a post can't hold the others up for over two minutes" with Turns = new() {
  expect tasks.map([121s, 1s], work => status_after(work)) == [504, 204]
}
