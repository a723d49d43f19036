// The naming protocol, which clients speak to the resolver and the resolver speaks to the upstream.
// The administrator's commands are here too. A datagram is one line of text, and README.md
// describes each kind.
must only panic explicitly

pub const max_datagram_size = 1024
pub const max_ttl_seconds = 365 * 86_400
const max_name_size = 253
const max_value_size = 512
const name_bytes = ascii_set("abcdefghijklmnopqrstuvwxyz0123456789.-_")
const name_ends = ascii_set(" \r\n")

// A name is kept in lower case, so that two spellings of it are one name.
pub type Name = Text
  where 1 <= it.size <= max_name_size and it.bytes.all(byte => name_bytes.has(byte))

pub type Value = Text
  where 1 <= it.size <= max_value_size and it.bytes.all(byte => byte >= ' ' and byte != 0x7f)

pub type Seconds = Int where 0 <= it <= max_ttl_seconds

// What the upstream says about a name. That there's no such name is an answer too.
pub type Answer = known(Value) | unknown

pub type Outcome = fresh(answer: Answer, lifetime: Seconds) | stale(Answer) | unavailable

// The asker chooses `id`, and the reply repeats it.
pub data Query { id: u64, name: Name }
pub data Reply { query: Query, outcome: Outcome }

// What the administrator sends, and what's sent back.
pub type Command = status(id: u64) | show(Query) | drop(Query) | renew(Query)

pub type Report =
  | link(id: u64, status: Status)
  | held(Query, Holding)
  | dropped(Query)
  | unsaved(Query)
  | renewed(Query, Answer)
  | unrenewed(Query)

pub type LinkState = untried | up | down
pub data Status { link: LinkState, fresh: Int, stale: Int, lapsed: Int, kept: Int, missing: Int }

// A fresh answer has `seconds` left until it expires, and a stale one until the cap.
pub type Holding =
  | fresh(answer: Answer, seconds: Int)
  | stale(answer: Answer, seconds: Int)
  | lapsed
  | nothing

// ## Writing

pub fn Query.line(self) -> Text { "ask {@id} {@name}\n" }

pub fn Reply.line(self) -> Text {
  subject = "{@query.id} {@query.name}"
  match @outcome {
    :fresh(answer, lifetime) => "fresh {subject} {lifetime} {answer.words()}\n"
    :stale(answer) => "stale {subject} {answer.words()}\n"
    :unavailable => "unavailable {subject}\n"
  }
}

pub fn Report.line(self) -> Text {
  match self {
    :link(id, status) => "link {id} {status.words()}\n"
    :held(query, holding) => "held {query.id} {query.name} {holding.words()}\n"
    :dropped(query) => "dropped {query.id} {query.name}\n"
    :unsaved(query) => "unsaved {query.id} {query.name}\n"
    :renewed(query, answer) => "renewed {query.id} {query.name} {answer.words()}\n"
    :unrenewed(query) => "unrenewed {query.id} {query.name}\n"
  }
}

fn Status.words(self) -> Text {
  "{@link.name} fresh {@fresh} stale {@stale} lapsed {@lapsed} kept {@kept} missing {@missing}"
}

fn Holding.words(self) -> Text {
  match self {
    :fresh(answer, seconds) => "fresh {seconds} {answer.words()}"
    :stale(answer, seconds) => "stale {seconds} {answer.words()}"
    :lapsed => "lapsed"
    :nothing => "nothing"
  }
}

fn Answer.words(self) -> Text {
  match self {
    :known(value) => "is {value}"
    :unknown => "unknown"
  }
}

// ## Reading

pub fn parse_query(datagram: [u8]) -> Query? {
  Message { verb: "ask", query, tail: [] } = try parse_message(datagram) else return none
  query
}

// Returns the query that a reply is for, even if the rest of the reply can't be read.
pub fn parse_replied_query(datagram: [u8]) -> Query? {
  message = try parse_message(datagram)
  if message.verb is "fresh" | "stale" | "unavailable" { message.query } else { none }
}

pub fn parse_reply(datagram: [u8]) -> Reply? {
  message = try parse_message(datagram)
  outcome: Outcome = match message.verb {
    "fresh" => {
      (digits, answer) = (try message.last_words()).cut(' ')
      :fresh(try parse_answer(try answer), try Seconds.of(try digits.parse_digits(10)))
    }
    "stale" => :stale(try parse_answer(try message.last_words()))
    "unavailable" if message.tail.is_empty() => :unavailable
    else => return none
  }

  Reply { query: message.query, outcome }
}

pub fn parse_command(datagram: [u8]) -> Command? {
  if line_of(datagram).strip_prefix("status ") is some(id) { return :status(try id.to_u64()) }
  match try parse_message(datagram) {
    Message { verb: "show", query, tail: [] } => :show(query)
    Message { verb: "drop", query, tail: [] } => :drop(query)
    Message { verb: "renew", query, tail: [] } => :renew(query)
    else => none
  }
}

fn line_of(datagram: [u8]) -> [u8] {
  datagram.strip_suffix("\r\n") else datagram.strip_suffix("\n") else datagram
}

// Every datagram but a `status` begins with a verb, an id and a name. `tail` is the rest of the
// line from just after the name. It isn't checked here, and needn't even be UTF-8.
type Message { verb: Str, query: Query, tail: [u8] }

// A CR or an LF ends the name as a space does, so that a reply with a stray line ending there can
// still be matched to its query. No message with such a tail is valid.
fn parse_message(datagram: [u8]) -> Message? {
  (verb, after_verb) = line_of(datagram).cut(' ')
  (id, after_id) = (try after_verb).cut(' ')
  rest = try after_id
  name_end = rest.find_in(name_ends) else rest.size
  query = Query { id: try id.to_u64(), name: try parse_name(try rest[..name_end].utf8()) }
  Message { verb: try verb.utf8(), query, tail: rest[name_end..] }
}

// The text after the name and its space.
fn Message.last_words(self) -> Str? { (try @tail.strip_prefix(" ")).utf8() }

pub fn parse_name(word: Str) -> Name? { Name.of(word.lower_ascii()) }

fn parse_answer(words: Str) -> Answer? {
  if words == "unknown" { return :unknown }
  :known(try Value.of(try words.strip_prefix("is ")))
}
