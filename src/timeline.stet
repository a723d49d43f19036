// The resolver's own time, by which answers age. Neither of the machine's clocks will do alone: the
// date can be set back, and the steady clock stops while the machine sleeps. This time moves on by
// whichever of the two has moved more, so a change of the date can only make an answer older.
must only panic explicitly

// The two clocks can't be read at the same instant. Differences this small are put down to that, or
// they'd add up and make the time run fast.
const jitter = 10ms

// Longer than the longest TTL and the longest stale cap together.
pub const beyond_any_answer = 24h * 365 * 3

pub shared port Time = Timeline { advance }

// The time that it was at some date. A later process works out its own time from this.
pub data Mark { date: Moment, time: Moment }

// Whether the date was set back between an earlier mark and this one.
pub fn Mark.is_set_back_since(self, earlier: Mark) -> Bool {
  @time - @date > earlier.time - earlier.date + jitter
}

// The time at which a process starts, given the last mark of the one before it. If the date has
// been set back since then, there's no telling how long it was stopped, so this assumes the worst.
fn Mark.resumed_at(self, date: Moment) -> Moment {
  claim result >= @time + (date - @date) and result >= @time
  claim if date >= @date {
    result.micros() <= @time.micros() + date.micros() - @date.micros()
  }

  claim if date < @date { result == @time + beyond_any_answer }

  @time + if date >= @date { date - @date } else { beyond_any_answer }
}

pub type Timeline {
  time: Moment,
  steady: MonotonicTime,  // when the clocks were last read
  lead: Duration,         // how far the date has been set back, in all
}

pub fn Timeline.new(date: Moment, steady: MonotonicTime, last_mark: Mark? = none) -> Timeline {
  time = if last_mark is some(last) { last.resumed_at(date) } else { date }
  Timeline { time, steady, lead: time - date }
}

// Returns the time, given new readings of the machine's clocks.
pub fn Timeline.advance(edit self, date: Moment, steady: MonotonicTime) -> Moment {
  claim result == @time and @steady == steady

  // Whatever the date is, time never goes back, or runs slower than the steady clock.
  claim if steady >= old @steady { result >= old @time }
  claim result >= old @time + (steady - old @steady)

  @time = max(@time + (steady - @steady), date + @lead)
  @steady = steady
  if @time - date > @lead + jitter { @lead = @time - date }
  @time
}

pub fn mark() -> Mark {
  date = Clock.now()
  Mark { date, time: Time.advance(date, Clock.monotonic()) }
}

pub fn now() -> Moment { mark().time }

pub spec fn was_just_read(time: Moment) -> Bool { last now returned latest and latest == time }
