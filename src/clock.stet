// The server's time, which timeouts and delays go by.
//
// The machine's date can jump, so this time counts on by the steady clock. Each command saves how
// far the date is from it, and only a start uses the date, to measure the time since the last
// command.
//
// The time mustn't reach the end of a worker's hold while a request that came in time is unread. So
// it has a limit, which pacer.stet only moves past a hold once the server has read its connections
// and taken their commands. In a pause the time stops at that limit, and the rest of the pause is
// skipped.
import tasks
import ./broker

// A request that comes with this much of its worker's time left has to work.
const spare_time = 250ms

// How far the time may run ahead of what the server has read. It has to be less than `spare_time`.
const max_lead = 200ms

const no_hold = broker.end_of_time

pub const limit_lowered = tasks.Notify.new()

pub shared port ServerClock = Timekeeper {
  now,
  read,
  note_saved,
  saved_now,
  has_unsaved_pause,
  note_hold,
  note_first_hold,
  time_to_limit,
  raise_limit,
}

pub type Timekeeper {
  start: Moment,
  started_at: MonotonicTime,
  limit: Moment,
  skipped: Duration = 0s,            // How long it had stopped for, when the limit was last raised.
  saved_skipped: Duration = 0s,      // How much of that a restart would know about.
  first_hold: Moment,                // No worker's time ends before this.
  first_new_hold: Moment = no_hold,  // The same, for those since the last `note_first_hold`.
}

pub fn new(start: Moment, first_hold: Moment?) -> Timekeeper {
  until = first_hold else no_hold
  limit = safe_limit(read_up_to: start, until)
  Timekeeper { start, started_at: Clock.monotonic(), limit, first_hold: until }
}

// What the time would be if it had never stopped.
fn Timekeeper.steady_now(self) -> Moment { @start + (Clock.monotonic() - @started_at) }

fn Timekeeper.time_at(self, steady: Moment) -> Moment { min(steady - @skipped, @limit) }

pub fn Timekeeper.now(self) -> Moment { @time_at(@steady_now()) }

// ## What's saved

pub data Reading {
  now: Moment,
  skipped: Duration,
  date_offset: Duration,  // How far the machine's date is ahead of `now`.
}

// Two clocks are never read at quite the same time, so a smaller offset is taken for none.
const min_date_offset = 1ms

pub fn Timekeeper.read(self) -> Reading {
  steady = @steady_now()  // It's read before the date, so a gap can only lengthen a timeout.
  now = @time_at(steady)
  offset = Clock.now() - now
  date_offset = if offset.abs() < min_date_offset { 0s } else { offset }
  Reading { now, skipped: steady - now, date_offset }
}

// Call this once a command has been saved with that reading.
pub fn Timekeeper.note_saved(edit self, reading: Reading) {
  @saved_skipped = max(@saved_skipped, reading.skipped)
}

// The time that a restart would go on from, since it counts a pause that no command has saved. A
// worker's `time_left` goes by this.
pub fn Timekeeper.saved_now(self) -> Moment { @steady_now() - @saved_skipped }

pub fn Timekeeper.has_unsaved_pause(self) -> Bool { @read().skipped > @saved_skipped }

// ## The limit

fn safe_limit(read_up_to: Moment, first_hold: Moment) -> Moment {
  max(read_up_to, first_hold - spare_time) + max_lead
}

// Call this before a worker is told that it has a message until then.
pub fn Timekeeper.note_hold(edit self, until: Moment) {
  @first_hold = min(@first_hold, until)
  @first_new_hold = min(@first_new_hold, until)
  limit = safe_limit(read_up_to: @now(), until)  // Nothing has been sent about it yet.
  if limit < @limit {
    @limit = limit
    limit_lowered.wake_all()
  }
}

// Forgets the holds that are over. The engine has to be asked for `until` after the previous call.
pub fn Timekeeper.note_first_hold(edit self, until: Moment?) {
  @first_hold = min(until else no_hold, replace(edit @first_new_hold, no_hold))
}

pub fn Timekeeper.time_to_limit(self) -> Duration { @limit - @now() }

pub fn Timekeeper.raise_limit(edit self, read_up_to: Moment) {
  @skipped = @read().skipped
  @limit = max(@limit, safe_limit(read_up_to, @first_hold))
}
