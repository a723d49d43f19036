// The resolver's own time, by which answers age. Neither of the machine's clocks will do alone: the
// date can be set back, and the steady clock stops while the machine sleeps. This time moves on by
// whichever of the two has moved more, so a change of the date can only make an answer older.
must only panic explicitly

// The two clocks can't be read at the same instant. Differences this small are put down to that, or
// they'd add up and make the time run fast.
const jitter = 10ms

// Longer than the longest TTL and the longest stale cap together.
pub const beyond_any_answer = 24h * 365 * 3

// On a machine that starts with its date in 1970, the time gains decades at each start. It would
// stand still if it came to the end of a Moment's range, which is 10,000 years after this.
const horizon = Moment.epoch() + 24h * 365 * 8000

pub shared port Time = Timeline { advance }

// The time that it was at some date. A later process works out its own time from this.
pub data Mark { date: Moment, time: Moment }

// Whether the date was set back between an earlier mark and this one.
pub fn Mark.is_set_back_since(self, earlier: Mark) -> Bool {
  spec time_passed = @time.micros() - earlier.time.micros()
  spec date_moved = @date.micros() - earlier.date.micros()

  claim result == (time_passed - date_moved > 10_000)

  @time - @date > earlier.time - earlier.date + jitter
}

// If it is, the next process drops the answers and takes its time from the date again.
pub fn Mark.is_past_horizon(self) -> Bool { @time > horizon }

// The time at which a process starts, given the last mark of the one before it. If the date has
// been set back since then, there's no telling how long it was stopped, so this assumes the worst.
fn Mark.resumed_at(self, date: Moment) -> Moment {
  claim result >= @time + (date - @date) and result >= @time
  claim if date >= @date {
    result.micros() <= @time.micros() + date.micros() - @date.micros()
  }

  claim if date < @date { result == @time + beyond_any_answer }

  @time + if date >= @date { date - @date } else { beyond_any_answer }
}

pub type Timeline {
  time: Moment,
  steady: MonotonicTime,    // when the clocks were last read
  date: ProofOnly<Moment>,  // what the date was then
  lead: Duration,           // how far the date has been set back, in all
}
  claim @date + @lead <= @time and @time - @date <= @lead + jitter

pub fn Timeline.new(date: Moment, steady: MonotonicTime, last_mark: Mark? = none) -> Timeline {
  claim result.date == date and result.steady == steady
  claim result.time == if last_mark is some(last) { last.resumed_at(date) } else { date }

  time = if last_mark is some(last) { last.resumed_at(date) } else { date }
  Timeline { time, steady, date: proof_only(date), lead: time - date }
}

// Returns the time, given new readings of the machine's clocks.
pub fn Timeline.advance(edit self, date: Moment, steady: MonotonicTime) -> Moment {
  claim result == @time and @steady == steady and @date == date

  // Whatever the date is, time never goes back, or runs slower than the steady clock.
  claim if steady >= old @steady { result >= old @time }
  claim result >= old @time + (steady - old @steady)

  // A date that moves forward, as it does while the machine sleeps, ages the answers too.
  claim result >= old @time + (date - old @date - 10ms)

  // The time never moves on by more than one of the clocks has.
  claim if steady >= old @steady {
    result <= old @time + max(steady - old @steady, date - old @date)
  }

  @time = max(@time + (steady - @steady), date + @lead)
  @steady = steady
  @date = proof_only(date)
  if @time - date > @lead + jitter { @lead = @time - date }
  @time
}

// Nor do small differences between the clocks add up. However often they're read, the time stays
// within 5 ms of the steady clock for as long as the date does. This is only here to be proved.
pub fn keeps_pace(
  date: Moment,
  steady: MonotonicTime,
  last_mark: Mark?,
  readings: [(Moment, MonotonicTime)],
) -> Bool {
  claim result

  var timeline = Timeline(date, steady, last_mark)
  start = timeline.time
  for (later_date, later_steady) in readings {
    invariant timeline.lead == start - date
    invariant (timeline.time - start - (timeline.steady - steady)).abs() <= 5ms

    elapsed = later_steady - steady
    if (later_date - date - elapsed).abs() > 5ms or not is_far_from_ends(start + elapsed) { break }
    if (timeline.advance(later_date, later_steady) - start - elapsed).abs() > 5ms { return false }
  }

  true
}

fn is_far_from_ends(time: Moment) -> Bool { (time - Moment.epoch()).abs() < 24h * 365 * 18_000 }

// If the process is held up between the two clocks, it looks as if the date has been set back and
// then forward, and the delay would count twice. So then they're read again.
pub fn read_clocks() -> (Moment, MonotonicTime) {
  claim last Clock.now returned date and date == result.0
  claim last Clock.monotonic returned steady and steady == result.1

  loop {
    before = Clock.monotonic()
    date = Clock.now()
    steady = Clock.monotonic()
    if steady - before <= jitter / 2 { return (date, steady) }
  }
}

pub fn mark() -> Mark {
  claim before Time.advance(date, steady) {
    last read_clocks returned clocks and clocks == (date, steady)
  }

  claim last Time.advance(date, _) returned time and result == Mark { date, time }

  (date, steady) = read_clocks()
  Mark { date, time: Time.advance(date, steady) }
}

pub fn now() -> Moment {
  claim last mark returned latest and latest.time == result

  mark().time
}

pub spec fn was_just_read(time: Moment) -> Bool { last now returned latest and latest == time }
