// Keeps clients that send lines nonstop from crowding out the rest. They all share one slow lane,
// so however many there are, they get no more of the server than one busy player would.
import rate_limit { Bucket, BucketLimit }
import semaphore { Semaphore }
import tasks
import server/listener

// This is more than a person types, and has room for a paste of twenty lines.
const line_limit: BucketLimit = BucketLimit { n: 1, per: 1s, burst: 25 }

pub shared port SlowLane = Semaphore

pub fn new_slow_lane() -> Semaphore { Semaphore.new(1) }

// How many more lines one connection may send before it has to use the slow lane.
pub type Pace { lines: Bucket }

pub fn Pace.new() -> Pace { Pace { lines: Bucket.full(line_limit, Clock.monotonic()) } }

// Call this for each line that arrives, before answering it. It waits in the slow lane if the
// connection is sending too fast.
pub fn Pace.throttle(edit self, edit connection: listener.Connection) {
  // Without this, every connection of a new flood would get its whole burst at full speed.
  has_backlog = connection.buffered().split('\n').get(line_limit.burst) is not none
  if not has_backlog and @lines.try_take(line_limit, Clock.monotonic()) is :allowed { return }
  connection.flush()

  // Sleeping lets everyone else go first. Only a shutdown cuts the wait short, and the line is
  // still answered then.
  _ = semaphore.with_permit(SlowLane, () => tasks.sleep(0s)) catch _ { return }
}
