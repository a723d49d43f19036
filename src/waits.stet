// How clients and renews wait for a refresh, and how they wake the task that starts one.
import tasks
import ./protocol { Name }
import ./renews { Ticket }
import ./resolver { Shared }

const renew_timeout = 15s

pub const refresh_queued = tasks.Notify.new()
const any_refresh_ended = tasks.Notify.new()

pub fn refresh_ended(name: Name) -> tasks.Notify { any_refresh_ended.derive_from_text(name) }

// Waits for the refresh that the name has now. By the time that this task runs again, another query
// may have queued the next one.
pub fn wait_for_refresh(name: Name, limit: Duration) {
  // A wake may be a stray one, so its only wait is one that checks again after each.
  claim never uses tasks except [tasks.Notify.wait_until]

  awaited = Shared.refresh_id(name) else return
  _ = refresh_ended(name).wait_until(limit, () => Shared.refresh_id(name) != awaited)
}

// Waits until the renew has succeeded or failed, which may take two refreshes.
pub fn wait_for_renew(ticket: Ticket) {
  _ = refresh_ended(ticket.name)
    .wait_until(renew_timeout, () => { Shared.renew_stage(ticket) is :renewed(_) | :unrenewed })
}
