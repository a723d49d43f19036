// The naming protocol, which clients speak to the resolver and the resolver speaks to the upstream.
// The administrator's commands are here too. A datagram is one line of text, and README.md
// describes each kind.
must only panic explicitly

pub const max_datagram_size = 1024
pub const max_ttl_seconds = 365 * 86_400
const max_name_size = 253
const max_value_size = 512
const name_bytes = ascii_set("abcdefghijklmnopqrstuvwxyz0123456789.-_")
const word_ends = ascii_set(" \r\n")

// A name is kept in lower case, so that two spellings of it are one name.
pub type Name = Text
  where 1 <= it.size <= max_name_size and it.bytes.all(byte => name_bytes.has(byte))

pub type Value = Text
  where 1 <= it.size <= max_value_size and it.bytes.all(byte => byte >= ' ' and byte != 0x7f)

pub type Seconds = Int where 0 <= it <= max_ttl_seconds

// What the upstream says about a name. That there's no such name is an answer too.
pub type Answer = known(Value) | unknown

pub type Outcome = fresh(answer: Answer, lifetime: Seconds) | stale(Answer) | unavailable

// The asker chooses `id`, and the reply repeats it.
pub data Query { id: u64, name: Name }
pub data Reply { query: Query, outcome: Outcome }

// What the administrator sends, and what's sent back.
pub type Command = status(id: u64) | show(Query) | drop(Query) | renew(Query)

pub type Report =
  | link(id: u64, status: Status)
  | held(Query, Holding)
  | dropped(Query)
  | unsaved(Query)
  | renewed(Query, Answer)
  | unrenewed(Query)

pub type LinkState = untried | up | down
pub data Status { link: LinkState, fresh: Int, stale: Int, lapsed: Int, kept: Int, missing: Int }

// A fresh answer has `seconds` left until it expires, and a stale one until the cap.
pub type Holding =
  | fresh(answer: Answer, seconds: Int)
  | stale(answer: Answer, seconds: Int)
  | lapsed
  | nothing

// ## Writing

pub fn Query.line(self) -> Text { "ask {@id} {@name}\n" }

pub fn Reply.line(self) -> Text {
  subject = "{@query.id} {@query.name}"
  match @outcome {
    :fresh(answer, lifetime) => "fresh {subject} {lifetime} {answer.words()}\n"
    :stale(answer) => "stale {subject} {answer.words()}\n"
    :unavailable => "unavailable {subject}\n"
  }
}

pub fn Report.line(self) -> Text {
  match self {
    :link(id, status) => "link {id} {status.words()}\n"
    :held(query, holding) => "held {query.id} {query.name} {holding.words()}\n"
    :dropped(query) => "dropped {query.id} {query.name}\n"
    :unsaved(query) => "unsaved {query.id} {query.name}\n"
    :renewed(query, answer) => "renewed {query.id} {query.name} {answer.words()}\n"
    :unrenewed(query) => "unrenewed {query.id} {query.name}\n"
  }
}

fn Status.words(self) -> Text {
  "{@link.name} fresh {@fresh} stale {@stale} lapsed {@lapsed} kept {@kept} missing {@missing}"
}

fn Holding.words(self) -> Text {
  match self {
    :fresh(answer, seconds) => "fresh {seconds} {answer.words()}"
    :stale(answer, seconds) => "stale {seconds} {answer.words()}"
    :lapsed => "lapsed"
    :nothing => "nothing"
  }
}

fn Answer.words(self) -> Text {
  match self {
    :known(value) => "is {value}"
    :unknown => "unknown"
  }
}

// ## Reading

pub fn parse_query(datagram: [u8]) -> Query? {
  Message { verb: "ask", query, rest: none } = try parse_message(datagram) else return none
  query
}

pub fn parse_reply(datagram: [u8]) -> Reply? {
  Message { verb, query, rest } = try parse_message(datagram)
  outcome: Outcome = match verb {
    "fresh" => {
      (digits, answer) = (try rest).cut(' ')
      :fresh(try parse_answer(try answer), try Seconds.of(try digits.parse_digits(10)))
    }
    "stale" => :stale(try parse_answer(try rest))
    "unavailable" if rest is none => :unavailable
    else => return none
  }

  Reply { query, outcome }
}

// Returns the query that a reply is for, whatever follows the name. That needn't even be UTF-8.
pub fn parse_replied_query(datagram: [u8]) -> Query? {
  (verb, after_verb) = datagram.cut(' ')
  if verb.utf8() is not some("fresh" | "stale" | "unavailable") { return none }
  (id, after_id) = (try after_verb).cut(' ')
  (name, _) = (try after_id).cut_in(word_ends)
  Query { id: try id.to_u64(), name: try parse_name(try name.utf8()) }
}

pub fn parse_command(datagram: [u8]) -> Command? {
  if (try line_of(datagram)).strip_prefix("status ") is some(id) { return :status(try id.to_u64()) }
  match try parse_message(datagram) {
    Message { verb: "show", query, rest: none } => :show(query)
    Message { verb: "drop", query, rest: none } => :drop(query)
    Message { verb: "renew", query, rest: none } => :renew(query)
    else => none
  }
}

fn line_of(datagram: [u8]) -> Str? {
  text = try datagram.utf8()
  text.strip_suffix("\r\n") else text.trim_suffix("\n")
}

// Every datagram but a `status` begins with a verb, an id and a name.
type Message { verb: Str, query: Query, rest: Str? }

fn parse_message(datagram: [u8]) -> Message? {
  (verb, after_verb) = (try line_of(datagram)).cut(' ')
  (id, after_id) = (try after_verb).cut(' ')
  (name, rest) = (try after_id).cut(' ')
  Message { verb, query: Query { id: try id.to_u64(), name: try parse_name(name) }, rest }
}

pub fn parse_name(word: Str) -> Name? { Name.of(word.lower_ascii()) }

fn parse_answer(words: Str) -> Answer? {
  if words == "unknown" { return :unknown }
  :known(try Value.of(try words.strip_prefix("is ")))
}
