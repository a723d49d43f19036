// The administrator's `renew` commands that have yet to be replied to, and how far each has got.
must only panic explicitly

import ./protocol { Answer, Name }

pub type Stage =
  | unasked          // No request has been sent since the command.
  | asked            // One has, so its answer will do.
  | renewed(Answer)  // That answer has been stored.
  | unrenewed

// What has happened to a name or its refresh.
pub type Event = request | store(Answer) | end | drop

table stage_after(stage: Stage, event: Event) -> Stage {
  :unasked           | :request       => :asked
  :asked             | :store(answer) => :renewed(answer)
  :unasked or :asked | :end           => :unrenewed
  :renewed(_)        | :drop          => :unrenewed
  _                  | _              => stage
}

// Stands for one command. The ids in commands won't do, since anyone may repeat one.
pub data Ticket { name: Name, number: Int }

// They're grouped by name, so that however many are waiting, other names' refreshes cost no more.
pub type Renews { stages: Map<Name, Map<Int, Stage>> = Map(), next_number: Int = 0 }

pub fn Renews.new() -> Renews { Renews {} }

// Returns none once the ticket has been removed.
pub fn Renews.stage(self, ticket: Ticket) -> Stage? {
  (try @stages.get(ticket.name)).get(ticket.number)
}

pub fn Renews.add(edit self, name: Name) -> Ticket {
  ticket = Ticket { name, number: @next_number }
  @next_number += 1
  @stages.get_or_insert(name, Map()).put(ticket.number, :unasked)
  ticket
}

pub fn Renews.note(edit self, name: Name, event: Event) {
  edit stages = @stages.get(name) else return
  for _, edit stage in stages { stage = stage_after(stage, event) }
}

pub fn Renews.remove(edit self, ticket: Ticket) {
  edit stages = @stages.get(ticket.name) else return
  _ = stages.swap_remove(ticket.number)
  if stages.is_empty() { _ = @stages.swap_remove(ticket.name) }
}
