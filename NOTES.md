# Notes

## Open questions
- **What does the office's protocol look like?** SPEC.md doesn't say, so README.md defines one, in
  lines of text. Only src/protocol.stet knows it.
- **What is the upstream's request limit?** It's taken to be a number of requests in any one second,
  which the administrator sets.
- **What if the date is set back while the resolver is stopped?** Then it can't know how old its
  saved answers are. Where it can tell that this happened, it serves none of them, since SPEC.md
  says "never" about the cap.

## What must always hold
1. A fresh answer never promises me more time than the upstream granted, less the time that the
   resolver has held it.
2. An expired answer is always flagged as stale, and I never get one more than the cap after its
   expiry, whether or not the resolver restarted in between.
3. While the upstream is down, I still get every answer that's within the cap, even after a restart.
4. I only get what the upstream said about the name that I asked for.
5. At most one refresh for a name is waiting on the upstream at any moment.
6. The upstream never gets more requests than its limit, counting misses, refreshes and retries, and
   counting across restarts.
