# Notes

## Open questions about the spec
- **When is a deadline in danger?** A batch that leaves at the last moment has no time left to be
  split, so one bad item would make all of its neighbors time out. The relay therefore also keeps
  time to find one bad item. That makes batches smaller when deadlines are tight.
- **May a request share a lookup that a worker has already begun?** It does, so its answer may have
  been read just before it was asked. That suits lookups, and not writes. No answer is cached.
- **Who may connect?** A worker sees requests and writes answers, so it needs a token. Callers need
  none, and nothing is encrypted, so the relay belongs on a private network.

## Rules that must always hold
1. I only receive the answer to my own request.
2. My good request is never reported as invalid because of someone else's bad one.
3. If someone else cancels a request that we share, or leaves, I still get my answer.
4. My worker is never sent more items than its limit.
5. While I stay connected, each of my requests gets exactly one reply, by its deadline.
6. The relay never holds my request so long that a free worker can't answer it in time.
