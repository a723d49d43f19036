// The names that the administrator wants kept, and when each is due for a refresh.
must only panic explicitly

import ./cache { Cache }
import ./protocol { Name }

const max_names = 500

// This keeps a short TTL or an outage from having a name asked about over and over.
const rest_after_refresh = 60s

// ## The file

pub type ListError = bad_name(line_number: Int) | too_many

ListError is Shown {
  fn text(self) -> LogLine {
    match self {
      :bad_name(line_number) => "line {line_number} isn't a name"
      :too_many => "it lists more than {max_names} names"
    }
  }
}

// Returns the file's names in its order. A comment may be in any encoding.
pub fn parse_list(contents: [u8]) -> Set<Name> {
  claim if succeeds { result.size <= 500 }

  var names = Set<Name>()
  for index, line in contents.utf8_lossy().lines() {
    if line.is_empty() or line.starts_with("#") { continue }
    names.add(protocol.parse_name(line) else fail ListError.bad_name(index + 1))
  }

  if names.size > max_names { fail ListError.too_many }
  names
}

// ## Being due

// The earliest that each kept name can be due, in the file's order. A fresh answer puts that off.
pub type Schedule { pub readonly not_before: Map<Name, Moment> }

pub fn Schedule.new(names: Set<Name>, started_at: Moment) -> Schedule {
  Schedule { not_before: Map.of(names.keys(), name => (name, started_at)) }
}

pub fn Schedule.note_refresh_end(edit self, name: Name, now: Moment) {
  edit not_before = @not_before.get(name) else return
  not_before = now + rest_after_refresh
}

// `cache` still has the answer that's being dropped, which stops being fresh now if it hasn't yet.
pub fn Schedule.note_drop(edit self, name: Name, cache: Cache, now: Moment) {
  expires_at = cache.expires_at(name) else return
  edit not_before = @not_before.get(name) else return
  not_before = max(not_before, min(expires_at, now))
}

// The names that are due unless they have a refresh pending, from the one that has been for
// longest.
pub fn Schedule.due(self, cache: Cache, now: Moment) -> List<Name> {
  // The upstream's limit isn't spent on a name that isn't kept, is resting or has a fresh answer.
  claim every name in result {
    @not_before.get(name) is some(earliest)
      and earliest <= now
      and cache.outcome(name, now, 0s) is not :fresh(_, _)
  }

  // No other kept name is left to lapse.
  claim every name, earliest in @not_before {
    result.has(name) or earliest > now or cache.outcome(name, now, 0s) is :fresh(_, _)
  }

  @not_before.entry_list()
    .filter(each => each.value <= now and cache.outcome(each.key, now, 0s) is not :fresh(_, _))
    .sorted_by(each => max(each.value, cache.expires_at(each.key) else each.value))
    .map(each => each.key)
}
