// The resolver's own time, by which answers age. Neither of the machine's clocks will do alone: the
// date can be set back, and the uptime starts again at each boot. This time moves on by whichever
// of the two has moved more, so a change of the date can only make an answer older.
must only panic explicitly

import unix

// The two clocks can't be read at the same instant. Differences this small are put down to that, or
// they'd add up and make the time run fast.
const jitter = 10ms

// A start says so if the uptime ages the answers by over this much more than the date shows.
const quiet_ageing = 1m

// Longer than the longest TTL and the longest stale cap together.
pub const beyond_any_answer = 24h * 365 * 3

// On a machine that starts with its date in 1970, the time gains decades at each start. It would
// stand still if it came to the end of a Moment's range, which is 10,000 years after this.
const horizon = Moment.epoch() + 24h * 365 * 8000

pub shared port Time = Timeline { advance }

// The time that it was at some reading of the clocks. A later process works out its own time from
// this. Earlier releases saved no uptime.
pub data Mark { date: Moment, time: Moment, uptime: Duration? = none }

// Whether the date was set back between an earlier mark and this one.
pub fn Mark.is_set_back_since(self, earlier: Mark) -> Bool {
  spec time_passed = @time.micros() - earlier.time.micros()
  spec date_moved = @date.micros() - earlier.date.micros()

  claim result == (time_passed - date_moved > 10_000)

  @time - @date > earlier.time - earlier.date + jitter
}

// If it is, the next process drops the answers and takes its time from the date again.
pub fn Mark.is_past_horizon(self) -> Bool {
  claim result == (@time.micros() > 8000 * 365 * 86_400_000_000)

  @time > horizon
}

// The time at which a process starts, given the last mark of the one before it. If the date is
// before the mark's, there may have been a boot too, and then there's no telling how long it was
// stopped. So this assumes the worst.
fn Mark.resumed_at(self, date: Moment, uptime: Duration) -> Moment {
  claim result >= @time + (date - @date) and result >= @time
  claim if date < @date { result >= @time + beyond_any_answer }

  // If the machine has stayed up, all of the time that has passed counts, whatever the date is.
  claim if @uptime is some(earlier) and 0s <= earlier <= uptime {
    result >= @time + (uptime - earlier)
  }

  // Unless the date is before the mark's, it adds no more than one of the clocks shows.
  claim if date >= @date {
    start = if @uptime is some(earlier) and earlier <= uptime { earlier } else { 0s }
    result <= @time + max(date - @date, uptime - start)
  }

  by_date = if date >= @date { date - @date } else { beyond_any_answer }
  @time + max(by_date, @uptime_since(uptime))
}

// How much more than the date shows a start ages the answers by, if that's enough to warn of. It
// happens when the folder is moved to another machine, which can't be told from a wrong date.
pub fn Mark.excess_ageing(self, date: Moment, uptime: Duration) -> Duration? {
  require date >= @date

  excess = (@resumed_at(date, uptime) - @time) - (date - @date)
  if excess > quiet_ageing { excess } else { none }
}

// The least time that can have passed since the mark, going by the uptime.
fn Mark.uptime_since(self, uptime: Duration) -> Duration {
  earlier = @uptime else return 0s
  if uptime >= earlier { uptime - earlier } else { uptime }
}

pub type Timeline {
  time: Moment,
  uptime: Duration,         // when the clocks were last read
  date: ProofOnly<Moment>,  // what the date was then
  lead: Duration,           // how far the date has been set back, in all
}
  claim @date + @lead <= @time and @time - @date <= @lead + jitter

pub fn Timeline.new(date: Moment, uptime: Duration, last_mark: Mark? = none) -> Timeline {
  claim result.date == date and result.uptime == uptime
  claim result.time == if last_mark is some(last) { last.resumed_at(date, uptime) } else { date }

  time = if last_mark is some(last) { last.resumed_at(date, uptime) } else { date }
  Timeline { time, uptime, date: proof_only(date), lead: time - date }
}

// Returns the time, given new readings of the machine's clocks.
pub fn Timeline.advance(edit self, date: Moment, uptime: Duration) -> Moment {
  claim result == @time and @uptime == uptime and @date == date

  // Whatever the date is, time never goes back, or runs slower than the uptime.
  claim if uptime >= old @uptime { result >= old @time }
  claim result >= old @time + (uptime - old @uptime)

  // A date that moves forward ages the answers too, since the uptime may have missed a pause.
  claim result >= old @time + (date - old @date - 10ms)

  // The time never moves on by more than one of the clocks has.
  claim if uptime >= old @uptime {
    result <= old @time + max(uptime - old @uptime, date - old @date)
  }

  @time = max(@time + (uptime - @uptime), date + @lead)
  @uptime = uptime
  @date = proof_only(date)
  if @time - date > @lead + jitter { @lead = @time - date }
  @time
}

// Nor do small differences between the clocks add up. However often they're read, the time stays
// within 5 ms of the uptime for as long as the date does. This is only here to be proved.
pub fn keeps_pace(
  date: Moment,
  uptime: Duration,
  last_mark: Mark?,
  readings: [(Moment, Duration)],
) -> Bool {
  claim result

  var timeline = Timeline(date, uptime, last_mark)
  start = timeline.time
  for (later_date, later_uptime) in readings {
    invariant timeline.lead == start - date

    // This is what the readings so far have left true, and what the next one has to keep.
    invariant (timeline.time - start - (timeline.uptime - uptime)).abs() <= 5ms

    elapsed = later_uptime - uptime
    if (later_date - date - elapsed).abs() > 5ms or not is_far_from_ends(start + elapsed) { break }
    if (timeline.advance(later_date, later_uptime) - start - elapsed).abs() > 5ms { return false }
  }

  true
}

fn is_far_from_ends(time: Moment) -> Bool { (time - Moment.epoch()).abs() < 24h * 365 * 18_000 }

// If the process is held up between the two clocks, it looks as if the date has been set back and
// then forward, and the delay would count twice. So then they're read again.
pub fn read_clocks() -> (Moment, Duration) {
  claim last Clock.now returned date and date == result.0
  claim last read_uptime returned uptime and uptime == result.1

  loop {
    before = read_uptime()
    date = Clock.now()
    uptime = read_uptime()
    if uptime - before <= jitter / 2 { return (date, uptime) }
  }
}

// Unlike Clock.monotonic, this counts the machine's sleep, and means the same to every process.
fn read_uptime() -> Duration {
  claim last Process.read_clock(:since_boot) returned nanos and result.micros() == nanos / 1000

  1us * (Process.read_clock(:since_boot) / 1000)
}

pub fn mark() -> Mark {
  claim before Time.advance(date, uptime) {
    last read_clocks returned clocks and clocks == (date, uptime)
  }

  claim last Time.advance(date, uptime) returned time and result == Mark { date, time, uptime }

  (date, uptime) = read_clocks()
  Mark { date, time: Time.advance(date, uptime), uptime }
}

pub fn now() -> Moment {
  claim last mark returned latest and latest.time == result

  mark().time
}

pub spec fn was_just_read(time: Moment) -> Bool { last now returned latest and latest == time }
