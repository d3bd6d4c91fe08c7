// Posts take turns at the store. If they waited in the store's own queue, it would drop a change of
// over ten seconds to let them go first.
import error
import semaphore
import tasks
import server/http { Response }

const max_wait = 10m
const max_work = 2m

// A post that has waited still has as long for its work as one that comes alone.
pub const time_limit = max_wait + max_work

pub locked port Turns = semaphore.Semaphore

pub fn new() -> semaphore.Semaphore { semaphore.Semaphore.new(1) }

// Calls `write` once the earlier posts have ended.
pub inline fn in_turn(write: fn() -> Response fails error.Error) -> Response {
  semaphore.with_permit(
    Turns,
    max_wait,
    () => tasks.limit_waits(max_work, write),
  ) catch tasks.CancelReason(_) {
    fail error.unavailable("it didn't get its turn after other posts", code: "busy")
  }
}
