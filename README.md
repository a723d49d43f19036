# Resolver
A caching name resolver for a small office, over UDP.

## The protocol
Each datagram is one line of UTF-8, with one space between words. The line ending is optional in what the resolver reads. Clients speak this to the resolver, and the resolver speaks it to the upstream.

| Datagram | Meaning |
|-|-|
| `ask ID NAME` | A query. Its reply repeats ID and NAME. |
| `fresh ID NAME SECONDS ANSWER` | The answer is good for SECONDS more. |
| `stale ID NAME ANSWER` | The answer has expired, and the upstream hasn't renewed it. |
| `unavailable ID NAME` | There's no answer to give now. Ask again later. |

- ID is a decimal number below 2^64, which the asker chooses.
- NAME is 1 to 253 ASCII letters, digits, dots, hyphens and underscores. Case is ignored, and a reply has it in lower case.
- SECONDS is from 0 to 31536000, which is a year.
- ANSWER is `is VALUE`, or `unknown` if there's no such name. VALUE is the rest of the line: 1 to 512 bytes, with no ASCII control characters.

Anything that isn't a query gets no reply. A datagram can be lost, so a client should ask again after five seconds of silence.
