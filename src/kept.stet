// The names that the administrator wants kept.
must only panic explicitly

import ./protocol { Name }

const max_names = 500

pub type ListError = bad_name(line_number: Int) | too_many

ListError is Shown {
  fn text(self) -> LogLine {
    match self {
      :bad_name(line_number) => "line {line_number} isn't a name"
      :too_many => "it lists more than {max_names} names"
    }
  }
}

// Returns the file's names in its order. A comment may be in any encoding.
pub fn parse_list(contents: [u8]) -> Set<Name> {
  claim if succeeds { result.size <= 500 }

  var names = Set<Name>()
  for index, line in contents.utf8_lossy().lines() {
    if line.is_empty() or line.starts_with("#") { continue }
    names.add(protocol.parse_name(line) else fail ListError.bad_name(index + 1))
  }

  if names.size > max_names { fail ListError.too_many }
  names
}
