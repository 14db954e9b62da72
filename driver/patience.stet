// Works out, for the policy, how long to pause between polls of a busy chip, and when to stop.

// The shortest pause after a WAIT.
const first_pause = 1us

// The longest single pause, so that a long wait doesn't run far past the end of its access.
const longest_pause = 100ms

// An access that's redone gets all of our patience again, this many times. After that its waits add
// up, so that one which resets never let finish does stall.
const most_fresh_starts = 16

pub type Patience {
  limit: Duration,
  waited: Duration = 0s,
  pause: Duration = first_pause,  // The latest one.
  last_wait: Duration = 0s,       // How long we paused for the last access that did finish.
  fresh_starts: Int where 0 <= it <= most_fresh_starts = 0,
  cut_short: Int = 0,  // How many of those followed a wait that didn't finish.

  // Whether the chip was busy when it last answered. A wait goes on through polls that are lost.
  pub readonly is_waiting: Bool = false,
}
  claim @waited >= 0s and @pause >= first_pause

pub fn Patience.new(limit: Duration) -> Patience { Patience { limit } }

// Without progress, this only runs down. A fresh start counts for more than any wait.
pub spec fn Patience.left(self) -> Int {
  claim result >= 0

  (most_fresh_starts - @fresh_starts) * (1 << 63) + max(@limit.micros() - @waited.micros(), 0)
}

// The chip has said WAIT. Returns how long to pause, or none if it has had all the time it gets.
pub fn Patience.spend(edit self) -> Duration? {
  claim if result is some(pause) {
    first_pause <= pause <= longest_pause and @left() < old @left()
  } else {
    self == old self
  }

  if @waited >= @limit { return none }
  @pause = min(min(@wanted_pause(), longest_pause), @limit - @waited)
  @waited += @pause
  @is_waiting = true
  @pause
}

fn Patience.wanted_pause(self) -> Duration {
  // A watchdog may be wiping the result before we ask for it, so ask more often.
  if @cut_short >= 2 { return first_pause + @waited / 16 }

  // Slow memory tends to stay slow, so starting from the last wait saves most of the polls.
  if @is_waiting { @pause * 2 } else { max(@last_wait / 2, first_pause) }
}

// The chip is no longer busy.
pub fn Patience.end_wait(edit self, has_finished: Bool) {
  claim @left() <= old @left()

  if not @is_waiting { return }
  @is_waiting = false
  if @fresh_starts == most_fresh_starts { return }
  if has_finished { @last_wait = @waited } else { @cut_short += 1 }
  @fresh_starts += 1
  @waited = 0s
}

pub fn Patience.note_progress(edit self) {
  self = Patience { limit: @limit, last_wait: @last_wait }
}
