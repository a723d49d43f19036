// The resolver's own time, by which answers age. Neither of the machine's clocks will do alone: the
// date can be set back, and the steady clock stops while the machine sleeps. This time moves on by
// whichever of the two has moved more, so a change of the date can only make an answer older.
must only panic explicitly

// The two clocks can't be read at the same instant. Differences this small are put down to that, or
// they'd add up and make the time run fast.
const jitter = 10ms

pub shared port Time = Timeline { advance }

pub type Timeline {
  time: Moment,
  steady: MonotonicTime,  // when the clocks were last read
  lead: Duration = 0s,    // how far the date has been set back, in all
}

pub fn Timeline.new(date: Moment, steady: MonotonicTime) -> Timeline {
  Timeline { time: date, steady }
}

// Returns the time, given new readings of the machine's clocks.
pub fn Timeline.advance(edit self, date: Moment, steady: MonotonicTime) -> Moment {
  claim result == @time and @steady == steady

  // Whatever the date is, time never goes back, or runs slower than the steady clock.
  claim if steady >= old @steady { result >= old @time }
  claim result >= old @time + (steady - old @steady)

  @time = max(@time + (steady - @steady), date + @lead)
  @steady = steady
  if @time - date > @lead + jitter { @lead = @time - date }
  @time
}

pub fn now() -> Moment { Time.advance(Clock.now(), Clock.monotonic()) }
