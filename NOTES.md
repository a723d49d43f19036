# Notes

## Open questions
- Should waiting drops have a limit, as renews do? While the disk hangs, each drop waits for 4 seconds
  and holds a task, so a runaway script could use memory as it did with renews. No limit was given, so
  there's none.

## What must always hold
1. A fresh answer never promises me more time than the upstream granted, less the time that the
   resolver has held it.
2. An expired answer is always flagged as stale, and I never get one more than the cap after its
   expiry, whether or not the resolver restarted in between.
3. While the upstream is down, I still get every answer that's within the cap, even after a restart,
   unless it has been evicted or dropped. The cache holds 100,000 names. An `is` answer is never
   evicted while it holds 90,000 or fewer of them, however many unknown names are asked for, and
   across restarts.
4. I only get what the upstream said about the name that I asked for.
5. At most one refresh for a name is waiting on the upstream at any moment, however slow the link is,
   and whatever is dropped, kept or renewed.
6. The upstream is never sent more requests than its limit, counting misses, refreshes, kept names,
   renews and retries, and counting across restarts.
7. Once I'm told `dropped`, nobody gets an answer for that name that the upstream was asked for before
   the drop, even after a power failure.
8. A kept name is never evicted.
9. `renewed` never reports an answer that the upstream was asked for before my command.
10. A `renew` that fails never removes an answer or changes when it expires.
11. If a stop exits with 0, the next start has every answer and drop that the resolver held.
12. A reply that can't be read never changes the cache, and never counts as silence.

## Other rules
- The protocol is the one in README.md. Only src/protocol.stet knows it.
- An answer's lifetime runs from when the upstream was asked. One that has expired by the time it
  arrives, as one with a TTL of 0 has, is held to the cap like any other. So with `--stale-hours 0`
  such a name is always `unavailable`.
- That a name is unknown is cached, prefetched and served stale like any other answer.
- A `stale` or `unavailable` reply from the upstream changes nothing in the cache.
- A reply's NAME ends at a space, a CR, an LF or the end of the datagram. If anything else follows it,
  such as a tab, the datagram is ignored.
- A client whose name has no fresh answer waits until that name's refresh ends or its time is up:
  1.5 seconds if there's a stale answer to fall back on, and otherwise 4. A stray wake neither
  shortens that wait nor lengthens it.
- A request that gets no reply in a second is given up and sent once more, with 5 seconds to answer.
  Both are part of one refresh, and a query that comes meanwhile sends nothing more for that name.
  The answer is stored even if its clients have been replied to. A request that can't be sent, or
  that the network refuses, is given up at once.
- Once a second request has had 2 seconds or been given up, and the upstream has said nothing at all
  since that refresh began, stale answers are given at once. That lasts until it replies or 30
  seconds pass. Their refreshes still go ahead. The state is `down` from then until it replies,
  however long that takes. A refresh that's cut short by a stop isn't an outage.
- Any reply to a request makes the state `up`, even one that has no answer or is thrown away.
- `status` and `show` ask the upstream nothing, and don't count toward a name's use or popularity.
- An answer to a request that was sent before a drop is thrown away, and ends its refresh as an
  `unavailable` would. A request that's sent after the drop counts, even if it's that refresh's second.
  A client that's waiting at a drop waits as long as it would have, and doesn't get the old answer.
- A `renew` shares a refresh that has yet to send a request. If one has been sent, its answer is stored
  as usual, but the `renew` goes by that refresh's second request, or else by one more refresh that's
  queued when it ends. All the renews that are waiting share that one. They only need room in the
  queue then, and with none they're `unrenewed` then, not at once.
- At most 2000 renews wait at once. Another is `unrenewed` at once and queues nothing, even if it could
  have shared a refresh.
- A `renew` whose answer is thrown away by a drop, or dropped before the reply is sent, is `unrenewed`.
- A `renew` doesn't count toward a name's use or popularity, or among the 2000 waiting clients. Its
  answer is stored like any other, so that counts as a use and starts the popularity count again.
- A kept name is due when it has no fresh answer, and no refresh that's pending or has ended in this
  run's last 60 seconds. That goes for one that was dropped, too. It's refreshed within a second if
  the limit allows. The one that has been due longest goes first, with ties in the file's order.
  After a start, those with no fresh answer go in the file's order, however long ago each expired.
- A query for a due name is handled as if it weren't kept. If that's turned away, the name stays due.
- A name is popular once it has been asked for three times since its answer arrived. A restart
  forgets that.
- A popular name is prefetched in the last tenth of its TTL, taken as at least 3 seconds and at most
  a minute or half the TTL.
- After a name's refresh ends without a fresh answer, whatever it was for, the name isn't prefetched
  for 5 seconds. A new answer ends that rest. It doesn't hold back queries, renews or due kept names.
- The upstream's limit is for any one second. It's asked nothing in the first 1.1 seconds after a
  start, and each request counts toward the limit for 1.1 seconds. A link that holds a request up
  for over 100 ms longer than the next can still deliver them in a bunch.
- New names, cached names and due names take turns at the upstream. The first two kinds can each queue
  twice `--rate` refreshes. If that's full, or 2000 clients are waiting, a client is answered at once
  with the stale answer or `unavailable`. Due names are never turned away, and take none of that room.
  Up to 1000 refreshes wait on the upstream at once.
- Clients have no quotas, so one that keeps asking for new names takes the others' turns for misses.
- When a new name needs room, the cache evicts the `unknown` answer that has gone unused for longest
  if it holds 10,000 or more of them, and otherwise the `is` answer that has. A name counts by its
  latest answer, however old that is. A new answer for a cached name evicts nothing, and counts as a
  use. An evicted name stays gone after a restart, which forgets the queries since the log's last
  checkpoint.
- In place of a kept name, the next unkept one of the same kind is evicted. Kept names count toward
  the 100,000 and the 10,000, and being passed over isn't a use. Keeping a name doesn't bring back an
  answer that was evicted earlier.
- An answer past the cap is held too, so restarting with a longer cap brings it back.
- Moving the date forward ages every answer, even if it's a mistake, and moving it back again doesn't
  undo that. Once such jumps add up to 8,000 years, the next start empties the cache. That puts rules
  1 and 2 before rule 3.
- A start at a date before the last saved record's serves none of the saved answers again. So a
  machine that starts the resolver with its date in 1970 loses the cache at every boot. At any later
  date the answers age by the date or the machine's uptime, whichever shows more. README.md gives the
  limit of that, for a date that's set back together with a boot.
- A start at a date before the last saved record's only says that, and gives no `aged by uptime`.
- Queries don't wait for the disk, so a power failure can lose the latest moment's answers. While
  the disk is failing the resolver goes on from memory, and it begins to catch up within a minute
  afterward.
- A stop's 10 seconds for saving run from the signal. It has to save the time too, so it exits with 1
  on a failing disk even if no answer or drop is unsaved.
