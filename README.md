# Resolver
A caching name resolver for a small office, over UDP. It keeps each answer for its TTL, and refreshes popular names shortly before they expire. When the upstream directory is down, it serves expired answers up to a cap and flags them as stale. The cache is on disk, so that goes on after a restart. The administrator can see what it holds, renew or drop a name, and list names to keep refreshed.

## Running it

    stet build
    tmp/main --listen 127.0.0.1:5300 --upstream 127.0.0.1:5301 --data data

| Option | Meaning |
|-|-|
| `--listen HOST:PORT` | Where clients send their queries. Anyone who can reach it may ask, so keep it inside the office. |
| `--upstream HOST:PORT` | The directory. Give it as an IP address if looking up its name would need the link. |
| `--data FOLDER` | Where the cache is kept. It's created if it's missing. |
| `--rate N` | The most requests to send the upstream in any second, from 1 to 1000. The default is 20. |
| `--stale-hours N` | For how long after its expiry an answer may be served, from 0 to 8760. The default is 24. |
| `--admin HOST:PORT` | A second UDP address, for the commands below. **Anyone who can reach it can drop names,** since there's no password. Use 127.0.0.1 unless you trust the whole network. |
| `--keep FILE` | A list of names to keep, as below. |

To ask it something, from bash:

    exec 3<>/dev/udp/127.0.0.1/5300
    echo 'ask 7 printer.office' >&3
    head -n 1 <&3

That prints `fresh 7 printer.office 59 is 10.0.0.7`, say, or `unavailable 7 printer.office` if there's no directory.

SIGTERM stops it cleanly. It exits with 2 for a bad option or list of names, 3 if another resolver has the folder, 4 if the cache is damaged, and 1 for any other failure, such as an address that can't be opened. To start again with an empty cache, remove the folder. An earlier release may refuse a later one's cache, also with 4.

Standard error gets a line with `upstream down` when an outage is noticed, and one with `upstream back` when the upstream next replies.

## Kept names
The file for `--keep` lists up to 500 names, one to a line, and is read at each start. Empty lines and those that begin with `#` are skipped. Lines may end in CRLF, case is ignored, and repeats count once. If the file can't be read, has too many names or has a bad one, the resolver exits before it touches the data folder. For a bad name it gives the line's number.

A kept name is refreshed without anyone asking whenever it has no fresh answer, but not within a minute of its last refresh. It's never evicted. It expires and lapses like any other name, and it can be dropped, after which it's still kept.

## The protocol
Each datagram is one line of UTF-8, with one space between words. The line ending is optional in what the resolver reads. Clients speak this to the resolver, and the resolver speaks it to the upstream.

| Datagram | Meaning |
|-|-|
| `ask ID NAME` | A query. Its reply repeats ID and NAME. |
| `fresh ID NAME SECONDS ANSWER` | The answer is good for SECONDS more. |
| `stale ID NAME ANSWER` | The answer has expired, and the upstream hasn't renewed it. |
| `unavailable ID NAME` | There's no answer to give now. Ask again later. |

- ID is a decimal number below 2^64, which the asker chooses.
- NAME is 1 to 253 ASCII letters, digits, dots, hyphens and underscores. Case is ignored, and a reply has it in lower case.
- SECONDS is from 0 to 31536000, which is a year.
- ANSWER is `is VALUE`, or `unknown` if there's no such name. VALUE is the rest of the line: 1 to 512 bytes, with no ASCII control characters.

Anything that isn't a query gets no reply. A datagram can be lost, so a client should ask again after five seconds of silence.

The resolver gives the upstream a second to reply, and then asks once more and waits 5 seconds. A reply that takes over 5 seconds is never heard. A client waits 4 seconds at most, but an answer that comes after that is kept for the next query.

## Commands
These go to the `--admin` address, with IDs, names and line endings as in queries. Anything else gets no reply there, and neither does a command at the clients' address.

| Command | Reply |
|-|-|
| `status ID` | `link ID STATE fresh N stale N lapsed N kept N missing N` |
| `show ID NAME` | `held ID NAME`, and then `fresh SECONDS ANSWER`, `stale SECONDS ANSWER`, `lapsed` or `nothing` |
| `drop ID NAME` | `dropped ID NAME` or `unsaved ID NAME` |
| `renew ID NAME` | `renewed ID NAME ANSWER` or `unrenewed ID NAME` |

- STATE is `untried` at a start, `up` once the upstream replies, and `down` from when an outage is noticed until it next replies. An outage is only noticed when a name is being refreshed.
- `fresh`, `stale` and `lapsed` count the cache's answers. A lapsed one is held but can't be served. `kept` counts the kept names, and `missing` those with no answer to serve.
- SECONDS is the time left, rounded down: until expiry if fresh, and until the cap if stale.
- `drop` removes the answer at once, and one that's on its way from the upstream is thrown away. `dropped` means that the drop is safely on disk, even if nothing was held. `unsaved` means that saving it failed or took 4 seconds. The answer is still gone, but a restart may bring it back, so drop it again once the disk works.
- `renew` has the upstream asked about the name, whatever is held, and even in an outage or a kept name's minute of rest. Meanwhile clients get the answer that's held. `renewed` gives the answer to a request that was sent after the command, once that's in the cache. It doesn't wait for the disk, so a power failure just then can bring the old answer back.
- `unrenewed` means that the upstream had no fresh answer or didn't reply, the queue was full, a drop threw the answer away, the resolver stopped, or 15 seconds passed. After 15 seconds the refresh goes on, and its answer is still stored. Allow that long for the reply.
- If a request for the name is already on its way, a `renew` waits for that refresh, and has the upstream asked again. Renews have no limit of their own, and each takes about 6 KB while it waits.

### When to renew, and when to drop
**Renew** when an answer has changed, as when a server moves. If the link turns out to be down, clients still have the old answer, and you can renew again later.

**Drop** when no answer is better than the old one, as when its address now belongs to another machine. If the link is down, clients then get `unavailable` until it's back, and `status` may still say `up` just after it has failed.

## What's proved
The numbers are those of the rules in NOTES.md. The proofs take Stet's libraries on trust, including the log and the rate limiter. None says that the resolver keeps running, or how soon it replies.

**Replies (1 to 4).** Once a query has been read, its client is sent one reply, with the query's id and name. That comes from the answer that the cache holds for the name, judged by the cap that was set and by a time that's read after any wait for the upstream. It's fresh until the answer expires, with the granted lifetime less the time held, rounded down. Then it's stale until the cap. It's `unavailable` only after that, or if the cache has no answer or one that's dated in the future. *Reading the query, and spelling out the reply, are only tested.*

**The cache (3, 4, 8).** It holds the latest answer that was stored for each name. While the resolver runs, an answer is only lost when the administrator drops it, or a new name needs its room among 100,000. That's an `unknown` answer if there are 10,000 or more of them, and otherwise an `is` answer. So no `is` answer is evicted while there are 90,000 or fewer. The cache never picks a kept name to evict, even while the log is replayed. *Reading the list is only tested, and so is that there's an unkept name to evict, and that it's the one of its kind that has gone unused for longest.*

**The upstream's answers (1, 4).** While the resolver runs, an answer is only stored if a datagram on a request's own socket parsed as a fresh reply with that request's id and name. It's stored under that name, as it was given, and dated before the request was sent. Such a reply is always stored, unless a drop has marked its refresh. *The parser is only tested.*

**The time (1 to 3).** The time that answers age by never goes back, or runs slower than the machine's uptime, which counts its sleep. When the date moves forward, so does the time, less 10 ms at most. It never moves on by more than one of those clocks has, and for as long as they keep within 5 ms of each other, it keeps within 5 ms of the uptime. A restart adds at least as much as the date has moved since the last saved record, and if the machine has stayed up, at least as much as the uptime has. If the date is before that record's, it adds more than any TTL and cap together, and otherwise no more than one of the clocks shows. A start that has opened the log hands it the time, even if it then fails. *All of that stops at the year 20,000, where the time would stand still. A start never goes on from a record that's past the year 10,000, and it's only tested that the old answers then stay gone. Reading the two clocks close together is only tested too.*

**Restarts (2, 3).** Each answer that's stored is handed to the log, with the name that it evicted. Replaying that record on the answers from before gives the answers from after. A finished checkpoint has just the answers that the cache had, and the time. At a start every record is replayed, and the resolver begins with the cache and the last record's time that the log gave. *Those are proofs of single steps. That they add up to the same cache after a restart is only tested, and so are encoding records, saving the time when it's due, and catching up after the disk has failed.*

**Drops (7).** A drop removes that name's answer and no other, and `dropped` is only sent once the log has confirmed that the drop's record is on disk. Replaying that record removes the answer. A drop also marks the name's refresh if one is in flight, and no answer is stored for a name while it's marked. The mark is only cleared when the refresh ends, or for a request that has had its turn from the limiter and has yet to be sent. *Those are single steps too. That they add up to rule 7 through crashes and power failures is only tested.*

**Renews (9, 10).** A `renew` queues a refresh or joins one, unless its queue is full. It only counts as asked when a request for its name is about to be sent, after the command. It only gets an answer when one is stored for that name after that, and `renewed` reports that answer. A drop takes the answer back if the renew is still waiting. When a refresh ends, each of the name's renews is settled or has another refresh queued. The command itself changes nothing in the cache, so it isn't a use either. Its refresh can only change an answer by storing a fresh reply, like any other. *Those are single steps too. That they add up to rules 9 and 10 is only tested, and so are the 15 seconds, how soon the reply comes, and that a renew behind an earlier request gets its own refresh if there's room.*

**Looking.** `status` and `show` change nothing in the cache or the queues. `show` gives the answer that a client would be given from the cache at that time, and for a fresh one the same seconds. *The counts, the link's state as it's reported, reading a command and spelling out its reply are only tested.*

**Due names.** A name that's found to be due has no fresh answer, and isn't put in line while it has a refresh pending. *The minute of rest, the order, the turns and how soon it's refreshed are only tested.*

**One refresh for a name (5).** The queue never hands out a name that has one in flight, whether it was asked for, popular, due or being renewed. The upstream is only asked about a name that was handed out, and at most once more, after that request has been given up and before the refresh ends. *That nothing ends a refresh from outside it is only tested.*

**The limit (6).** Every request to the upstream is sent by one function, which connects and then takes a turn from the rate limiter before it sends. The limiter is set to `--rate` in a second with a margin of 100 ms, and is paused for the first 1.1 seconds. *That a request leaves promptly after its turn is only tested, and so is the count that the upstream sees.*

## What's only tested
Besides the parts in italics above, that's the options and their defaults, prefetching, noticing an outage, the timeouts, how long a client waits and the bounds on queues.

src/rules.tests checks the rules from outside, over generated days and under simulated crashes, lost datagrams and disk faults. Some of those days drop, keep and renew names. src/renews.tests has renews overlap queries, drops and each other. src/upstream.tests gives waiting clients stray wakes. src/cache.tests compares evictions with a plain list's. src/journal.tests takes a small cache through evictions, checkpoints and restarts, and a full one through a flood. test/outage.py takes the built program through an outage, and slow/full_cache.sh does that with an overfull cache of the largest answers, which takes about 200 MB of memory. slow/flood.py floods it with 100,000 unknown names. test/admin.py has it keep, show, renew and drop names, and slow/full_cache_admin.sh does that with a full cache, where a `status` holds queries up for about 3 ms.

The limits on names, values, TTLs and options are checked at run time, as each is read.

One thing can't be checked: a date that's set back, together with a boot of the machine. The change is missed if it's made while the resolver is stopped, in its last second before a crash, or while its disk is failing and it stops before it has caught up, unless it then starts at a date before its last saved record. It saves one every minute, at a start and at a clean stop. If the change is missed, its answers can seem younger by that much.
