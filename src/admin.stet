// Carries out the commands that come to the administrator's address.
import net
import tasks
import ./incoming { Request }
import ./journal
import ./protocol { Answer, Command, Name, Report }
import ./renews { Ticket }
import ./resolver { Shared }
import ./timeline
import ./waits

// Gives each command a task of its own, until it's canceled or the socket fails.
pub fn serve(socket: net.Socket) {
  // No command is a use of a name, and only a renew queues anything for the upstream.
  claim never uses Shared except [Shared.status, Shared.holding, Shared.drop, renew]

  tasks.workers<Request<Command>>(
    max_tasks: tasks.unlimited,  // However many commands are waiting, the next is done at once.
    limits: tasks.request_limits,
    () => incoming.next_request(socket, protocol.parse_command),
    request => respond(socket, request),
  )
}

fn respond(socket: net.Socket, request: Request<Command>) {
  // Whoever sent the command gets one reply, which reports on that command.
  claim Udp.reply.calls.size == 1
  claim before Udp.reply(_, sender, datagram) {
    identical(sender, request.sender)
      and last carry_out(request.message) returned report
      and datagram == report.line().bytes
  }

  report = carry_out(request.message)
  _ = as_cleanup(() => Udp.reply(socket, request.sender, report.line()))
}

fn carry_out(command: Command) -> Report {
  // Only a drop removes anything, and it's only confirmed once it has been saved.
  claim before journal.drop(name) { command is :drop(query) and name == query.name }
  claim if result is :dropped(query) {
    command == :drop(query) and journal.drop(query.name) returned true
  }

  claim if result is :unsaved(query) {
    command == :drop(query) and journal.drop(query.name) returned false
  }

  // What's shown is what the resolver holds for that name now.
  claim before Shared.holding(_, now) { timeline.was_just_read(now) }
  claim if result is :held(query, holding) {
    command == :show(query) and Shared.holding(query.name, _) returned holding
  }

  // A renew reports what came of asking about its own name.
  claim if result is :renewed(query, answer) {
    command == :renew(query) and last renew(query.name) returned given and given == answer
  }

  claim if result is :unrenewed(query) {
    command == :renew(query) and renew(query.name) returned none
  }

  match command {
    :status(id) => :link(id, Shared.status(timeline.now()))
    :show(query) => :held(query, Shared.holding(query.name, timeline.now()))
    :drop(query) => if journal.drop(query.name) { :dropped(query) } else { :unsaved(query) }
    :renew(query) => {
      answer = renew(query.name) else return :unrenewed(query)
      :renewed(query, answer)
    }
  }
}

unique type Renew { ticket: Ticket } cleanup Shared.end_renew(ticket)

// Has the upstream asked about a name, and returns its answer if that's stored in time.
fn renew(name: Name) -> Answer? {
  // The result is what has come of this command, as read after its only wait.
  claim before Shared.begin_renew(renewed) { renewed == name }
  claim before Shared.renew_stage(ticket) {
    last Shared.begin_renew returned some(begun) and begun == ticket
  }

  claim if result is some(answer) {
    last Shared.renew_stage returned :renewed(stored) and stored == answer
  }

  claim if result is none {
    Shared.begin_renew returned none
      or (last Shared.renew_stage returned stage and stage is not :renewed(_))
  }

  claim never uses tasks except [waits.wait_for_renew, tasks.Notify.wake_all]
  claim after waits.wait_for_renew returned _ { Shared.renew_stage called }

  // Whether or not it fails, it doesn't touch an answer itself.
  claim never uses Shared except [Shared.begin_renew, Shared.renew_stage, Shared.end_renew]

  waiting = Renew { ticket: try Shared.begin_renew(name) }
  waits.refresh_queued.wake_all()
  waits.wait_for_renew(waiting.ticket)
  :renewed(answer) = Shared.renew_stage(waiting.ticket) else return none
  answer
}
