# Notes

## What must always hold
1. A fresh answer never promises me more time than the upstream granted, less the time that the
   resolver has held it.
2. An expired answer is always flagged as stale, and I never get one more than the cap after its
   expiry, whether or not the resolver restarted in between.
3. While the upstream is down, I still get every answer that's within the cap, even after a restart,
   unless it has been evicted or dropped. The cache holds 100,000 names. An `is` answer is never
   evicted while it holds 90,000 or fewer of them, however many unknown names are asked for, and
   across restarts.
4. I only get what the upstream said about the name that I asked for.
5. At most one refresh for a name is waiting on the upstream at any moment, however slow the link is,
   and whatever is dropped, kept or renewed.
6. The upstream is never sent more requests than its limit, counting misses, refreshes, kept names,
   renews and retries, and counting across restarts.
7. Once I'm told `dropped`, nobody gets an answer for that name that the upstream was asked for before
   the drop, even after a power failure.
8. A kept name is never evicted.
9. `renewed` never reports an answer that the upstream was asked for before my command.
10. A `renew` that fails never removes an answer or changes when it expires.
11. If a stop exits with 0, the next start has every answer and drop that the resolver held.
12. A reply that can't be read never changes the cache, and never counts as silence.

## Other rules
These add to what SPEC.md and README.md say.

### Answers
- An answer that has expired by the time it arrives, as one with a TTL of 0 has, is held to the cap
  like any other. So with `--stale-hours 0` such a name is always `unavailable`. An answer past the
  cap is still held, so restarting with a longer cap brings it back.
- That a name is unknown is cached, prefetched and served stale like any other answer.
- A client whose name has no fresh answer waits until that name's refresh ends or its time is up,
  which takes only 1.5 seconds if there's a stale answer to fall back on.
- Queries and new answers count as uses of a name, and nothing else does. For eviction, a name's kind
  is that of its latest answer, however old, and kept names count toward the 100,000 and the 10,000.
  In place of a kept name, the next unkept one of the same kind is evicted. An evicted name stays gone
  after a restart, even if it's kept by then. A restart forgets the queries since the log's last
  checkpoint.

### The upstream
- In the upstream's reply, NAME ends at a space, a CR, an LF or the end of the datagram. If anything
  else follows it, such as a tab, the datagram is ignored.
- A request that can't be sent, or that the network refuses, is given up at once.
- An outage is noticed once a second request has had 2 seconds or been given up, if the upstream has
  said nothing at all since that refresh began and the resolver isn't stopping. For the next 30
  seconds stale answers are given at once, and their refreshes still go ahead. Any reply to a request
  ends the outage, even one that has no answer or is thrown away.
- A link that holds a request up for over 100 ms longer than the next can deliver them in a bunch,
  whatever `--rate` is.
- New names, cached names and due names take turns at the upstream. The first two kinds can each queue
  twice `--rate` refreshes. If that's full, or 2000 clients are waiting, a client is answered at once
  with the stale answer or `unavailable`. Due names are never turned away, and take none of that room.
  Up to 1000 refreshes wait on the upstream at once.

### Refreshes that nobody asks for
- A name is popular once clients have asked for it three times since its answer arrived or the resolver
  started. It's prefetched in the last tenth of its TTL, taken as at least 3 seconds and at most a
  minute or half the TTL.
- After any refresh that ends without a fresh answer, the name's prefetches back off for 5 seconds, or
  until it has a new answer. That doesn't hold back queries, renews or due names.
- A kept name is due when it has no fresh answer, and no refresh that's pending or has ended in this
  run's last minute. It's refreshed within a second if the limit allows. The one that has been due
  longest goes first, with ties in the file's order, and none counts as due from before the start. A
  query for a due name is handled as if it weren't kept. If that's turned away, the name stays due.

### Drops and renews
- An answer that a drop throws away ends its refresh as an `unavailable` would. A client that's waiting
  at a drop waits as long as it would have.
- A `renew` shares a refresh that has yet to send a request. If one has been sent, its answer is stored
  as usual, but the `renew` goes by that refresh's second request, or else by one more refresh, which
  all the waiting renews share. That's queued when the first ends, and if there's no room then, they're
  `unrenewed`. So is a `renew` whose answer is stored, but dropped before the reply is sent.

### The date and the disk
- A wrong date can cost the cache, which puts rules 1 and 2 before rule 3. Moving the date forward ages
  every answer, and moving it back again doesn't undo that. Once such jumps add up to 8,000 years, the
  next start empties the cache. A start at a date before the last saved record's serves none of the
  saved answers again, and says that in place of `aged by uptime`. So a machine that starts the
  resolver with its date in 1970 loses the cache at every boot.
- Queries don't wait for the disk, so a power failure can lose the latest moment's answers. While
  the disk is failing the resolver goes on from memory, and it begins to catch up within a minute
  afterward.
- A stop's 10 seconds for saving run from the signal. It has to save the time too, so it exits with 1
  on a failing disk even if no answer or drop is unsaved.
