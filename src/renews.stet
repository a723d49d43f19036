// The administrator's `renew` commands that have yet to be replied to, and how far each has got.
must only panic explicitly

import ./protocol { Answer, Name }

pub type Stage =
  | behind           // The name's refresh began before the command, and hasn't asked since.
  | unasked          // A refresh has been queued for it, and has yet to ask.
  | asked            // A request has been sent since the command, so its answer will do.
  | renewed(Answer)  // That answer has been stored.
  | unrenewed

// What has happened to a name or its refresh.
pub type Event = request | store(Answer) | end(is_queued_again: Bool) | drop

table stage_after(stage: Stage, event: Event) -> Stage {
  :behind or :unasked           | :request       => :asked
  :asked                        | :store(answer) => :renewed(answer)
  :behind                       | :end(true)     => :unasked
  :behind or :unasked or :asked | :end(_)        => :unrenewed
  :renewed(_)                   | :drop          => :unrenewed
  _                             | _              => stage
}

// Stands for one command. The ids in commands won't do, since anyone may repeat one.
pub data Ticket { name: Name, number: Int }

// They're grouped by name, so that however many are waiting, other names' refreshes cost no more.
pub type Renews {
  stages: Map<Name, Map<Int, Stage>> = Map(),
  pub readonly ticket_count: Int = 0,
  next_number: Int = 0,
}
  claim @ticket_count == @stages.values().sum(stages => stages.size)
  claim every ticket: Ticket { @stage(ticket) is none or ticket.number < @next_number }

pub fn Renews.new() -> Renews {
  claim every ticket: Ticket { result.stage(ticket) is none }

  Renews {}
}

// Returns none once the ticket has been removed.
pub fn Renews.stage(self, ticket: Ticket) -> Stage? {
  (try @stages.get(ticket.name)).get(ticket.number)
}

pub fn Renews.has_any_behind(self, name: Name) -> Bool {
  @stages.get(name) is some(stages) and stages.any((_, stage) => stage is :behind)
}

pub fn Renews.add(edit self, name: Name, is_in_flight: Bool) -> Ticket {
  claim result.name == name and (old self).stage(result) is none
  claim @stage(result) == if is_in_flight { :behind } else { :unasked }
  claim every other: Ticket { other == result or @stage(other) == (old self).stage(other) }

  ticket = Ticket { name, number: @next_number }
  @next_number += 1
  @ticket_count += 1
  @stages.get_or_insert(name, Map())
    .put(ticket.number, if is_in_flight { :behind } else { :unasked })
  ticket
}

pub fn Renews.note(edit self, name: Name, event: Event) {
  claim every ticket: Ticket {
    if ticket.name == name and (old self).stage(ticket) is some(stage) {
      @stage(ticket) == stage_after(stage, event)
    } else {
      @stage(ticket) == (old self).stage(ticket)
    }
  }

  edit stages = @stages.get(name) else return
  advance(edit stages, event)
}

fn advance(edit stages: Map<Int, Stage>, event: Event) {
  claim every number: Int {
    stages.get(number) == (old stages).get(number).map(stage => stage_after(stage, event))
  }

  for _, edit stage in stages { stage = stage_after(stage, event) }
}

pub fn Renews.remove(edit self, ticket: Ticket) {
  claim every other: Ticket {
    @stage(other) == if other == ticket { none } else { (old self).stage(other) }
  }

  edit stages = @stages.get(ticket.name) else return
  if stages.swap_remove(ticket.number) is not none { @ticket_count -= 1 }
  if stages.is_empty() { _ = @stages.swap_remove(ticket.name) }
}
