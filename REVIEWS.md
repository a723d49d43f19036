# Reviews

## 2027-01-07, at 8464dcb

### Bugs
**1. A clean stop doesn't wait for the disk, and loses the answers that it had refused.** It needs a
failing disk, so it should be rare.

- Input, on the built program: `a` is saved as `is 10.0.0.7`, with a TTL of 3600. Writes then start
  to fail (I lowered the process's file size limit with `prlimit`). `renew 1 a` gets
  `renewed 1 a is 10.0.0.8`, and `ask 1 b` gets a fresh answer. The upstream goes silent. The disk
  works again, SIGTERM is sent at once, and the resolver is started again.
- The right answer: `a` is `is 10.0.0.8`, and `b` is served. NOTES.md says that the resolver catches
  up once the disk works, and that "a clean stop waits up to 10 seconds for that". Here the disk
  worked for the whole of the stop. Rule 3 promises `b` as well.
- What it did: it exited with 0 after 1 ms. Then `a` was `fresh 1 a 3599 is 10.0.0.7`, the address
  that had been replaced, and `b` was `unavailable`. The last that standard error had said of the
  cache was "couldn't save the cache, and will try again".
- With 20 ms or more between the last refused write and SIGTERM, a working disk got everything. But
  if the disk is still failing at SIGTERM, it exits with 0 after 3 ms, and loses the same answers. So
  a disk that comes back a second later gets none of the 10 seconds either.
- In a scene, with `:full` or `:error`: `set_disk_fault(fault)`, `ask("scanner")`, `wait(1s)`,
  `begin_outage()`, `set_disk_fault(:ok)`, `send_sigterm()`, `restart()`. `ask("printer")` is then
  `unavailable`.

### For the owner to decide
README.md or NOTES.md allows each of these. I saw each one, and each could hurt a user.

- **A wrong date can cost the whole cache in an outage.** Every answer became `unavailable` when the
  date was set back 2 seconds between a stop and a start, with no boot. So it did after a jump 25
  hours forward that was put right 2 seconds later. An earlier ticket settled both.
- **A machine that boots with the date at which it was shut down serves answers past the cap.** After
  72 hours switched off, a 24-hour cap still gave `stale is 10.0.0.7`. Machines with no clock battery
  often boot like that, and in an outage they may have no way to get the right date.
- **`renewed` can be undone by a restart.** While the disk is failing, the reply is the same as ever,
  and a restart brings the old answer back as fresh. README.md only warns of a power failure.
- **One client can shut out every new name.** With 200 new names a second from it at the default
  rate, all 10 other new names were `unavailable`, and all 10 renews of uncached names were
  `unrenewed`. An earlier ticket settled that clients have no quotas.
- **A drop during a refresh leaves the name with no answer, though the upstream is healthy.** A query
  sent after `dropped` got `unavailable`. The name was kept, and left alone it stayed missing for 61
  seconds.
- **A renew can fail for lack of room though there was room at the command,** if it's behind an
  earlier request and the queue fills meanwhile. This is the open question in NOTES.md.
- **Waiting renews have no limit.** A burst of 100,000 for one name, in an outage, took 445 MB.
- **With `--stale-hours 0`, a name whose TTL is 0 is `renewed` and still `unavailable`.**

Neither file mentions this one. After a kill, a log that's then cut short, as by an unfinished copy,
opens with only a line on standard error, and a dropped name came back. After a clean stop the same
damage exits with 4.

### What else I tried, and found right
- Four runs of 150 seconds, at rates of 1, 5, 20 and 1000, with 24 callers asking, showing, renewing
  and dropping 10 names. The upstream was by turns healthy, slow and silent, and lost, repeated and
  declined requests. There were 42 kills and clean restarts. About 21,000 replies had no wrong name,
  overstated lifetime, dropped answer or early `renewed`, and the upstream's limit was kept.
- 100,000 popular names of the largest size, with 1024 open files, through an outage and 25 kills.
  Every name that I asked for afterward was served, a start took under half a second, and a fresh
  answer took 58 ms at worst.
- Empty, huge and malformed datagrams at each socket, the edges of IDs, names, values, TTLs and
  options, and lists of names with a byte order mark, CRLF or stray spaces.
- A log with a changed byte, emptied or missing. A data folder that's moved, replaced or removed in
  use, or reached through a link. Two resolvers on one folder, two in a chain, and one as its own
  upstream.

### What's called proved
In a scratch copy I made three slips together, and every claim still proved: `show` also renews the
name, a start ignores the last saved time, and every kept name is always put in line as due. The
program does none of these, but README.md called the opposite proved.

## 2027-01-07, a second review, at f8cf19a

### Bugs
I found no new one. The code hasn't changed since the review above, and its bug is still there.

### For the owner to decide
README.md or NOTES.md allows each of these, or doesn't rule it out. I saw each one, and each could
hurt a user.

- **Moving the data folder to another machine can cost the whole cache, with no warning.** NOTES.md
  only warns of a machine that has been up for longer. On one that has been up for less time, the
  answers age by the whole of its uptime. In a scene during an outage, with the right date
  throughout, I stopped the resolver on a machine that had been up for 100 days. A minute later I
  started it on one that had been up for 2 days. An answer that had expired 2 minutes before was
  `unavailable`, and standard error said nothing. With an uptime of 5 minutes it was served.
- **One client can keep cached names from being refreshed, too.** NOTES.md only says that it takes
  the turns for misses. At the default rate, one client went round 400 cached `unknown` names with a
  TTL of 5, at about 200 queries a second. The upstream was healthy and the state was `up`. All 10
  queries for other expired names got the old address as `stale`, and all 10 renews of cached names
  were `unrenewed`.
- **One answer that's outside the protocol's limits is reported as an outage.** The upstream answered
  everything at once, but gave one name a TTL of 2147483647. That name was `unavailable`, the state
  became `down`, and standard error said "upstream down: it isn't replying". The next query for
  another expired name got its old address as `stale`. Nothing says that a reply was rejected, so
  the administrator would look at the link.
- **Changing `--upstream` keeps the old directory's answers.** After a restart with another directory
  and the same folder, the old one's answer was still `fresh`, and the new one wasn't asked.
  README.md doesn't say to remove the folder.
- **A prefetch that's declined is repeated twice a second until the answer expires.** One popular name
  with a TTL of 200 cost 40 requests. The limit holds, but a few such names could use all of it.
- **On a very slow disk, nothing is served until the start has finished with it.** In a scene where
  each sync took 8 seconds, the first reply came about 16 seconds after a start that followed a clean
  stop, and about a minute after one that followed a kill.

### What else I tried, and found right
- The upstream's limit, by the kernel's arrival times, at rates of 20, 200 and 1000. The upstream
  lost 60% of requests, and the resolver was held up by SIGSTOP or by bursts of `status` on a full
  cache. No second of about 118,000 requests had too many. It also outlasted pauses of 45 seconds.
- About 14,000 drops and renews on a full cache, through 80 kills and clean stops. Many came within
  half a second of a start. No `dropped` name came back, and no `renewed` answer was lost.
- Evictions in the built program, with a full cache whose oldest names included 500 kept ones, and
  then 15,000 unknown names and 300 renews of new ones. Just the right names went, and stayed gone
  through restarts with and without the list.
- 500 kept names beside 20 popular ones, for 200 seconds. The kept names went in the file's order
  and rested for a minute, and every query for a popular one got a fresh answer.
- Floods as fast as two senders could go, of junk, oversized datagrams, hits, misses, drops and
  renews. The flooded socket lost datagrams, but the other was answered, and a stop took under 0.1
  seconds. In 400 seconds of mixed use, with 330,000 requests to the upstream, memory stayed under
  11 MB, and neither the log nor the number of open files kept growing.
- Folders from the releases at df861f4 and a49a4f8, after a kill and after a clean stop. They open
  with their answers. Those releases refuse a folder that has a drop in it, with 4, and leave it
  usable.
- In scenes, the date moved either way during a renew, and while a kept name was fresh.
- A start on a disk that refuses writes, running out of open files, SIGINT and SIGHUP, IPv6,
  `localhost`, `--admin` the same as `--listen`, and odd paths for `--data` and `--keep`.

I didn't try an upstream whose host name is slow to look up, or any address but loopback.
