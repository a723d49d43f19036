# Resolver
A caching name resolver for a small office, over UDP. It keeps each answer for its TTL, and refreshes popular names shortly before they expire. When the upstream directory is down, it serves expired answers up to a cap and flags them as stale. The cache is on disk, so that goes on after a restart.

## Running it

    stet build
    tmp/main --listen 127.0.0.1:5300 --upstream 127.0.0.1:5301 --data data

| Option | Meaning |
|-|-|
| `--listen HOST:PORT` | Where clients send their queries. Anyone who can reach it may ask, so keep it inside the office. |
| `--upstream HOST:PORT` | The directory. Give it as an IP address if looking up its name would need the link. |
| `--data FOLDER` | Where the cache is kept. It's created if it's missing. |
| `--rate N` | The most requests to send the upstream in any second, from 1 to 1000. The default is 20. |
| `--stale-hours N` | For how long after its expiry an answer may be served, from 0 to 8760. The default is 24. |

To ask it something, from bash:

    exec 3<>/dev/udp/127.0.0.1/5300
    echo 'ask 7 printer.office' >&3
    head -n 1 <&3

That prints `fresh 7 printer.office 59 is 10.0.0.7`, say, or `unavailable 7 printer.office` if there's no directory.

SIGTERM stops it cleanly. It exits with 2 for a bad option, 3 if another resolver has the folder, 4 if the cache is damaged, and 1 for any other failure. To start again with an empty cache, remove the folder.

## The protocol
Each datagram is one line of UTF-8, with one space between words. The line ending is optional in what the resolver reads. Clients speak this to the resolver, and the resolver speaks it to the upstream.

| Datagram | Meaning |
|-|-|
| `ask ID NAME` | A query. Its reply repeats ID and NAME. |
| `fresh ID NAME SECONDS ANSWER` | The answer is good for SECONDS more. |
| `stale ID NAME ANSWER` | The answer has expired, and the upstream hasn't renewed it. |
| `unavailable ID NAME` | There's no answer to give now. Ask again later. |

- ID is a decimal number below 2^64, which the asker chooses.
- NAME is 1 to 253 ASCII letters, digits, dots, hyphens and underscores. Case is ignored, and a reply has it in lower case.
- SECONDS is from 0 to 31536000, which is a year.
- ANSWER is `is VALUE`, or `unknown` if there's no such name. VALUE is the rest of the line: 1 to 512 bytes, with no ASCII control characters.

Anything that isn't a query gets no reply. A datagram can be lost, so a client should ask again after five seconds of silence.

## What's proved
- Given an answer and the time, it's fresh until it expires, with the granted lifetime less the time held, rounded down. Then it's stale until the cap, and after that it isn't served.
- The time that answers age by never goes back or runs slower than the machine's steady clock, whatever happens to the date. A restart adds at least as much as the date has moved since the last saved record. If the date is before that record's, it adds more than any TTL and cap together.
- The queue of refreshes never hands out a name that has one in flight.
- Every request to the upstream is sent by one function, which first takes a turn from the rate limiter.
- A datagram from the upstream yields an answer only if it parses as a fresh reply with the request's id and name.

## What's only tested
The code that joins those parts is only tested: parsing, finding a name's latest answer, passing it the right time and cap, ending a refresh, setting up the limiter, prefetching, and saving and restoring the cache. src/rules.tests checks the rules in NOTES.md from outside, over generated days and under simulated crashes, lost datagrams and disk faults. test/outage.py takes the built program through an outage, and slow/full_cache.sh does that with a full cache of the largest answers, which takes about 200 MB of memory.

One thing can't be checked. If the date is set back while the resolver is stopped, or in its last second before a crash, it notices only if it then starts at a date before its last saved record. It saves one at least every minute, and at a clean stop. Otherwise its answers seem younger by that change.
