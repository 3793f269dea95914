// Tries a request again and again while it's refused as busy.
import tasks
import ./store { Refusal }

const interval = 10ms

// All of a request's attempts share one wait. `left` is how much of it the latest attempt had.
pub type Retries { start: MonotonicTime, wait: Duration, left: Duration }

pub fn Retries.new(wait: Duration) -> Retries {
  Retries { start: Clock.monotonic(), wait, left: wait }
}

// Calls `attempt` with the time that's left, until it isn't refused as busy.
pub fn Retries.while_busy<T: Owned, E>(
  edit self,
  attempt: fn(Duration) -> T fails E | Refusal,
) -> T {
  loop {
    @left = max(@wait - (Clock.monotonic() - @start), 0s)
    return attempt(@left) catch Refusal(refusal) {
      if refusal is not :busy { fail refusal }
      @pause()
      continue
    }
  }
}

// Waits a moment between two attempts. It gives up if the last one had no time left.
pub fn Retries.pause(self) {
  if @left <= 0s or tasks.sleep(interval) is not :woke { fail Refusal.busy }
}
