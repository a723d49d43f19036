# Resolver
This is a caching name resolver for a small office. The office's machines ask it for names over UDP, and it asks the upstream directory on their behalf. It keeps each answer for its time to live (TTL), and refreshes popular names shortly before they expire.

Its main job is to keep the office working when the directory can't be reached. It then serves expired answers, flagged as stale, for up to a number of hours that you choose. That limit is called the cap. The cache is kept on disk, so you can restart the resolver in the middle of an outage. An administrator can also see what it holds, renew or drop a name, and list names to keep refreshed.

## Trying it
This example takes the resolver through an outage and a restart, with a stand-in for the directory. It needs Stet, bash and Python 3. Run it from the top of the project.

```bash
stet build
data=$(mktemp -d)

start_resolver() {
  tmp/main --listen 127.0.0.1:5300 --upstream 127.0.0.1:5301 --data "$data" &
  resolver=$!
  sleep 2
}

ask() (
  exec 3<>/dev/udp/127.0.0.1/5300
  echo "ask $1 printer.office" >&3
  head -n 1 <&3
)

# The directory is up, and its answer is good for 5 seconds.
python3 example/directory.py 5301 &
directory=$!
start_resolver
ask 1

# The directory goes away, and the answer expires.
kill $directory; wait $directory
sleep 6
ask 2

# The resolver is restarted during the outage.
kill $resolver; wait $resolver
start_resolver
ask 3

kill $resolver; wait $resolver
rm -r "$data"
```

Among the resolver's own messages, you'll see these three replies. The 4 is how many whole seconds the fresh answer has left.

```text
fresh 1 printer.office 4 is 10.0.0.7
stale 2 printer.office is 10.0.0.7
stale 3 printer.office is 10.0.0.7
```

## Running it
For real use, give it your own directory's address and a folder that will last. The first three options are required.

| Option | Meaning |
|-|-|
| `--listen HOST:PORT` | Where clients send their queries. Anyone who can reach it may ask, so keep it inside the office. |
| `--upstream HOST:PORT` | The directory. Give it as an IP address if looking up its name would need the link. |
| `--data FOLDER` | Where the cache is kept. It's created if it's missing. |
| `--rate N` | The most requests to send the upstream in any second, from 1 to 1000. The default is 20. |
| `--stale-hours N` | For how long after its expiry an answer may be served, from 0 to 8760. The default is 24. |
| `--admin HOST:PORT` | A second UDP address, for the commands below. **Anyone who can reach it can drop names,** since there's no password. Use 127.0.0.1 unless you trust the whole network. |
| `--keep FILE` | A list of names to keep, as below. |

Standard error gets a line with `upstream down` when an outage is noticed, and one with `upstream back` when the upstream next replies.

SIGTERM stops it cleanly, and it exits with 0 as soon as everything is saved. It exits with 2 for a bad option or list of names, 3 if another resolver has the folder, 4 if the cache is damaged, and 1 for any other failure, such as an address that can't be opened. To start again with an empty cache, remove the folder. An earlier release may refuse a later one's cache, also with 4.

## The protocol
Each datagram is one line of UTF-8, with one space between words. The line ending is optional in what the resolver reads. Clients speak this to the resolver, and the resolver speaks it to the upstream.

| Datagram | Meaning |
|-|-|
| `ask ID NAME` | A query. Its reply repeats ID and NAME. |
| `fresh ID NAME SECONDS ANSWER` | The answer is good for SECONDS more. |
| `stale ID NAME ANSWER` | The answer has expired, and the upstream hasn't renewed it. |
| `unavailable ID NAME` | There's no answer to give now. Ask again later. |

- ID is a decimal number below 2^64, which the asker chooses.
- NAME is 1 to 253 ASCII letters, digits, dots, hyphens and underscores. Case is ignored, and a reply has it in lower case.
- SECONDS is from 0 to 31536000, which is a year.
- ANSWER is `is VALUE`, or `unknown` if there's no such name. VALUE is the rest of the line: 1 to 512 bytes, with no ASCII control characters.

Anything that isn't a query gets no reply. A datagram can be lost, so a client should ask again after five seconds of silence.

A datagram from the upstream is a reply if it begins with `fresh`, `stale` or `unavailable`, and then the request's own ID and NAME. If the rest is outside the protocol, as a TTL of over a year is, the reply counts as `unavailable`. Standard error then gets a line with `unreadable reply` and the name, once a minute at most over all names. Other datagrams are ignored, and so is any of over 1024 bytes, so a reply that large still looks like silence.

The resolver gives the upstream a second to reply, and then asks once more and waits 5 seconds. A reply that takes over 5 seconds is never heard. A client waits 4 seconds at most, but an answer that comes after that is kept for the next query.

## Commands
These go to the `--admin` address, with IDs, names and line endings as in queries. Anything else gets no reply there, and neither does a command at the clients' address.

| Command | Reply |
|-|-|
| `status ID` | `link ID STATE fresh N stale N lapsed N kept N missing N` |
| `show ID NAME` | `held ID NAME`, and then `fresh SECONDS ANSWER`, `stale SECONDS ANSWER`, `lapsed` or `nothing` |
| `drop ID NAME` | `dropped ID NAME` or `unsaved ID NAME` |
| `renew ID NAME` | `renewed ID NAME ANSWER` or `unrenewed ID NAME` |

- STATE is `untried` at a start, `up` once the upstream replies, and `down` from when an outage is noticed until it next replies. An outage is only noticed when a name is being refreshed.
- `fresh`, `stale` and `lapsed` count the cache's answers. A lapsed one is held but can't be served. `kept` counts the kept names, and `missing` those with no answer to serve.
- SECONDS is the time left, rounded down: until expiry if fresh, and until the cap if stale.
- `drop` removes the answer at once, and one that's on its way from the upstream is thrown away. `dropped` means that the drop is safely on disk, even if nothing was held. `unsaved` means that saving it failed or took 4 seconds. The answer is still gone, but a restart may bring it back, so drop it again once the disk works.
- `renew` has the upstream asked about the name, whatever is held, and even in an outage or a kept name's minute of rest. Meanwhile clients get the answer that's held. `renewed` gives the answer to a request that was sent after the command, once that's in the cache. It doesn't wait for the disk, so a power failure just then can bring the old answer back. **A failing disk can undo a `renewed` too.** The reply is the same, but if the resolver is killed before the disk has caught up, or stops with `not saved`, the next start has the old answer, and serves it as fresh until it expires. Renew the name again then.
- `unrenewed` means that the upstream had no fresh answer or didn't reply, the queue was full, 2000 renews were already waiting, a drop threw the answer away, the resolver stopped, or 15 seconds passed. After 15 seconds the refresh goes on, and its answer is still stored. Allow that long for the reply.
- If a request for the name is already on its way, a `renew` waits for that refresh, and has the upstream asked again. At most 2000 renews wait at once, counted apart from the waiting clients. Another is `unrenewed` at once, and queues nothing.

### When to renew, and when to drop
**Renew** when an answer has changed, as when a server moves. If the link turns out to be down, clients still have the old answer, and you can renew again later.

**Drop** when no answer is better than the old one, as when its address now belongs to another machine. If the link is down, clients then get `unavailable` until it's back, and `status` may still say `up` just after it has failed.

## Kept names
The file for `--keep` lists up to 500 names, one to a line, and is read at each start. Empty lines and those that begin with `#` are skipped. Lines may end in CRLF, case is ignored, and repeats count once. If the file can't be read, has too many names or has a bad one, the resolver exits before it touches the data folder. For a bad name it gives the line's number.

A kept name is refreshed without anyone asking whenever it has no fresh answer, but not within a minute of its last refresh. It's never evicted. It expires and lapses like any other name, and it can be dropped, after which it's still kept.

## What's proved, and what's only tested
The compiler checks a proof for every possible input, while a test only tries some. To run them all, use `stet prove --thorough` and then `stet test --thorough --scripts`.

The proofs take Stet's libraries on trust, including the log and the rate limiter. They leave three gaps throughout:

- Reading and writing datagrams, lists of names and saved records is only tested. The limits on names, values, TTLs and options are checked as each is read.
- Nothing proves that the resolver keeps running, or how soon it does anything.
- Restarts, stops, drops and renews are proved a step at a time. It's only tested that the steps add up to the whole rule through races, crashes and power failures.

The numbers in the headings below are those of the rules in NOTES.md.

### Answers (1 to 4, and 12)
These are proved:

- Each query gets one reply, with its own id and name. The reply comes from the answer that's held for that name after any wait.
- An answer is fresh until it expires, and reports the granted lifetime less the time held, rounded down. Then it's stale until the cap. The reply is only `unavailable` after that, or if there's no answer or it's dated in the future.
- The resolver only stores a `fresh` reply that has its request's own id and name, and stores it just as it was given. Its lifetime runs from before the request was sent.
- Once such a reply has been read, it's stored unless the name has been dropped since the request.
- Once an unreadable reply has been recognized, it counts as a reply. From then on its refresh stores nothing, sends nothing and reports no silence.

### The cache (3, 4 and 8)
These are proved:

- The cache holds each name's latest answer. While the resolver runs, an answer is only lost to a drop, or when the cache has 100,000 names and a new one needs room.
- Making room evicts an `unknown` answer if there are 10,000 or more of them, and otherwise an `is` answer. So no `is` answer is evicted while there are 90,000 or fewer.
- A kept name is never evicted.

It's only tested that there's an unkept name to evict, and that it's the one of its kind that has gone unused for longest.

### An answer's age (1 to 3)
These are proved:

- While the resolver runs, answers age by the date or the machine's uptime, whichever moves more, to within 10 ms. The uptime counts sleep. So setting the date back never makes an answer younger, and small differences between the two clocks don't add up.
- Given the last saved time, a start ages answers in the same way. If the date is before that time, it puts them all past the cap.

It's only tested that the time is saved when it's due, that a start is given the last time that was saved, and that the two clocks are read together. So is what happens after the date has jumped by thousands of years. "Setting the date back", below, has a case that the resolver misses.

### Restarts and stops (2, 3 and 11)
These are proved:

- Every answer that's stored is handed to the log, along with any name that it evicted.
- A start replays every record, and replaying one makes the same change again.
- When the log is rewritten, it gets just the answers that the cache had.
- A stop only exits with 0 once the log has taken a last record, and has confirmed that it and all those before it are on disk. A stop that gives up exits with 1.

It's only tested that the resolver catches up after the disk has failed, and that it has done so before it exits with 0. It's also only tested that nothing changes the cache after the last record, and that a stop keeps trying for 10 seconds.

### Requests to the upstream (5 and 6)
These are proved:

- A refresh never starts while the name has one under way, whatever the reason for either. It sends two requests at most, and the second only once the first has been given up.
- Every request takes a turn from the rate limiter first. The limiter allows `--rate` turns in any 1.1 seconds, and none in the first 1.1 seconds after a start.

It's only tested that nothing marks a refresh as ended while it's still waiting, that a request leaves promptly after its turn, and that the upstream really sees no more than its limit.

### Commands (7, 9 and 10)
These are proved:

- `status` and `show` don't change the cache or count as a use of a name. `show` gives the answer that a client would get from the cache then, and for a fresh one the same seconds.
- A drop removes that name's answer and no other, and so does replaying it. `dropped` is only sent once the drop is on disk.
- If a dropped name is being refreshed, that refresh stores nothing unless it sends a request after the drop.
- No more than 2000 renews are ever waiting, and another changes nothing. Below that number, a `renew` queues a refresh or joins one, unless the queue is full. No renew is left waiting on a refresh that has ended.
- `renewed` only reports an answer that was stored after a request that followed the command, and that hasn't been dropped.
- A `renew` changes nothing in the cache itself, and its refresh can only change an answer by storing a fresh one.

It's only tested that `status` and `show` ask the upstream nothing, and that `status` gives the right counts and state. It's also only tested that a renew behind an earlier request gets its own refresh if there's room, and that a renew gives up its place once it has been replied to.

### Everything else
The rest is only tested. That includes the options and their defaults, prefetching, refreshing kept names, noticing an outage, what's logged, the timeouts and the sizes of the queues.

The tests are in three places:

- Most are in src/, in a file for each subject, and run the whole resolver on a simulated network, disk and clock. Among them, src/rules.tests checks the rules over generated days, and under crashes, lost datagrams and disk faults.
- The scripts in test/ run the built program on real sockets and a real disk. They take it through an outage, a failing disk, the administrator's commands and the example above.
- The scripts in slow/ use a full cache, and take a few minutes each, so you have to run them by hand. A full cache of the largest answers takes about 200 MB of memory, and a `status` then holds queries up for about 3 ms.

## Limits
- Clients have no quotas, so one of them can fill the queue for cached names as well as the queue for new ones. Other clients then get `stale` or `unavailable`, and renews fail.
- Changing `--upstream` keeps the old directory's answers. To be rid of them, remove the data folder.
- On a very slow disk, nothing is served until the start has finished with it.
- Drops that are waiting for the disk have no limit on their number.
- After a kill, a log that's then cut short, as by an unfinished copy, can still open, and bring a dropped name back. After a clean stop the same damage exits with 4.

## Stopping on a failing disk
If the disk is failing or slow, a stop keeps trying to save for 10 seconds. Then the resolver exits with 1, and standard error gets a line with `not saved`. The next start may then lack the latest answers, and have dropped ones back.

A very slow disk can make a stop take longer, since a sync that has begun can't be cut short. And if the resolver was started on a full disk, it can take about half a minute to notice that there's room again, so wait for `the cache has been saved again` before you stop it.

## Moving the data folder
A start ages the saved answers by the date or the machine's uptime, whichever shows that more time has passed. It can't tell another machine from a boot with a wrong date, so **a move can age every answer past the cap,** even with the right date on both machines:

- If the new machine has been up for longer than the old one had at the stop, the answers age by the difference.
- If it has been up for less time, they age by the whole of its uptime.

When the uptime ages them by over a minute more than the date shows, standard error gets a line with `aged by uptime` and the extra seconds. Another restart doesn't undo that.

To move the folder safely:

1. Stop the resolver, and check that it exited with 0.
2. Copy the whole folder, and keep the original until the move has worked.
3. Boot the new machine, or boot it again, **after** that stop.
4. Check that its date is right, and start the resolver there.

## Setting the date back
If the date is set back and the machine then boots, answers can seem younger by that much, and be served past the cap. That happens if the date is set back:

- while the resolver is stopped, as on a machine that boots with the date at which it was shut down
- in its last second before a crash
- while its disk is failing, if it stops before it has caught up

The change is still noticed if the resolver then starts at a date before its last saved record. It saves one every minute, at a start and at a clean stop.
