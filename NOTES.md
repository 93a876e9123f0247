# Notes

## Open questions about the spec
- **When is a deadline in danger?** A batch that leaves at the last moment has no time left to be
  split, so one bad item would make all of its neighbors time out. The relay therefore also keeps
  time to find one bad item. That makes batches smaller when deadlines are tight.
- **May a request share a lookup that a worker has already begun?** It does, so its answer may have
  been read just before it was asked. That suits lookups, and not writes. No answer is cached.
- **Who may connect?** A worker sees requests and writes answers, so it needs a token. Callers need
  none, and nothing is encrypted, so the relay belongs on a private network.

## Rules that must always hold
1. I only receive the answer to my own request.
2. My good request is never reported as invalid because of someone else's bad one.
3. If someone else cancels a request that we share, or leaves, I still get my answer.
4. My worker is never sent more items than its limit.
5. While I stay connected, each of my requests gets exactly one reply, by its deadline.
6. The relay never holds my request so long that a free worker can't answer it in time.

## Other rules
- A connection that closes, even just its sending side, cancels its requests.
- A shutdown doesn't wait for open requests. Callers get an `error` line, and have to ask again.
- A request of a kind that has no worker waits for one, until its deadline.
- A worker gets its first batches at once, until it has answered one in full. After that its costs
  come from the last 32 that it answered in full.
- Batches are planned to be done with 5% of each request's time to spare, and a hold ends a further
  20 ms early.
- The earliest deadlines go first. One that its batch would miss is passed over, and is only tried
  when a worker has time to spare.
- Of the free workers that would be in time, the one that spends least on each item gets the batch.
  If none would, the batch waits for a busy worker that could take all of it in time.
- The halves of a failed batch are never held, and no new request is added to them, unless it's
  identical to one that's there.
- The unanswered items of a worker that disconnects, hangs or breaks the protocol are halved too.
- A request is only accepted if there's memory for the longest answer to it and to every other open
  one. All callers share that memory.
- A caller is disconnected after 60 s of silence, counted from its latest deadline if that's later.
  Any connection that reads nothing of what it's sent for 60 s is too. An idle worker may stay.
