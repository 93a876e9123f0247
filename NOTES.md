# Notes

## Open questions
- Is a connection that has sent nothing yet "accepted", in rule 17? It's taken to be, since pools
  open that way. So a flood of silent connections that fills the relay keeps later newcomers out,
  workers included, until it leaves or has been silent for 60 s.

## Rules that must always hold
README.md explains their terms, and says how each one is checked.

1. I only receive the answer to my own request.
2. My good request is never reported as invalid because of someone else's bad one.
3. If someone else cancels a request that we share, or leaves, I still get my answer.
4. My worker is never sent more items than its limit.
5. While I stay connected, each of my requests gets exactly one reply, by its deadline. Only when
   very many run out together are their own timeouts late.
6. The relay never holds my request so long that a free worker can't answer it in time. Once it's
   hurried, it's never held for a fuller batch at all.
7. My request doesn't time out unsent while a worker could have fitted it in, by the learned costs:
   - A batch that has room takes it along, if everyone would be in time. A half doesn't. Nor does a
     batch that goes ahead of a half, if my request is due after that half and has time to spare.
   - If a worker comes free in time for it, it isn't lost behind work that has time to spare, which
     that worker could have done afterwards.
8. Taking my request along doesn't, by the learned costs, make another one in that batch late.
   The exception is a passed-over request that shares one of the batch's lookups: the batch is only
   cut down for it if the worker has time for an extra batch.
9. My request doesn't time out waiting for a stuck batch if I asked once it was stuck and another
   worker is free, or if it's hurried and a free worker has time for it.
10. While two stuck batches have a question, and requests for it keep overlapping, it isn't sent to
    a third worker. That's an exception to rules 6, 7 and 9.
11. My requests are still served while any number of another kind run out of time, become hurried,
    stall, leave or are answered together, or while any number of that kind's workers disconnect.
12. Nobody else's `hold` or `hurry` changes my deadline or my place in line.
13. Once one half of a rejected batch has been answered in full, my worker isn't sent the other, if
    that has several items and none has been sent yet. It's halved at once, as if it were rejected.
14. My good request isn't `failed` by untimed workers, while a timed one could answer it in time.
15. Where deadlines are alike, an overloaded worker answers as many requests as it would if none
    were ever put off for having time to spare, with or without bad items.
16. Once a caller has left, its requests and its unread replies stop costing me anything within
    moments, however short of memory the relay was when it left.
17. Once I'm accepted, others' unread replies and a flood of newcomers may get me `busy`, but never
    cost me my connection. Once they've left, I'm served again within moments.

## Other rules
### Requests and connections
- A deadline counts from when the relay takes up the request. A request of a kind that has no worker
  waits for one until then.
- A request may share a lookup that a worker has already begun, so its answer may have been read
  just before it was asked. That suits lookups, and not writes. No answer is cached.
- A request whose `timeout` is overdue isn't tried on a worker. If it's already with one, or in a
  half, it may still get its answer instead.
- A request ends nobody's hold once it has been canceled, its caller has left or its deadline has
  passed, even if the relay has yet to clear it away.
- A caller is disconnected after 60 s of silence, counted from its latest deadline if that's later.
  An idle worker may stay.

### Planning a batch
- Batches are planned to be done with a margin of 5% of each request's time, and a hold ends a
  further 20 ms early. They also allow for as much as the worker's recent batches overran its costs.
  A request may use up its own margin and that allowance to go along with a batch, but nobody
  else's.
- A hold leaves time to find one bad item, so that its neighbors don't time out. That makes batches
  smaller when deadlines are tight. A hold also allows for a larger batch being slower in
  proportion, for a smaller one being no quicker, and for any slow batch happening again. A batch is
  never held for an untimed worker.
- Passed-over requests fill the room in later batches, latest deadline first, and ahead of any that
  have time to spare. They get a batch of their own when a worker has time for an extra one. Any
  that seem too late even for a batch of one are only tried then, and after the others. Full batches
  and halves only wait for one that can be saved, and only if they'd still be in time.

### Choosing a worker
- Of the free workers that would be in time, the one that spends least on each item gets the batch.
  But a half only goes to an untimed worker if no free timed one would be in time.
- If no free worker would be in time, the batch waits for a busy one that could take all of it in
  time. Meanwhile free workers still get the halves, and the passed-over requests that they can
  answer in time.
- A worker that's too slow for a passed-over request isn't tried on it while a busy one should have
  time for it, and isn't 20 ms overdue. That doesn't apply to a worker that has been timed just
  once.

### Halves
- A half is never held, though it waits for more urgent requests. It's as urgent as the most urgent
  request that wants it now. No new request is added to it, unless it's identical to one that's
  there.
- A half is split before it's sent if some of its items have time for a search of it and some
  haven't, and the urgent ones go first. That isn't done where README.md says that nothing has time
  to spare because deadlines are alike.
- A half is answered in full once each of its items has been answered since the rejection, in
  however many batches. The other is then skipped even if some of its requests have ended, and
  what's still wanted of it is halved.
- If a question was with two workers and both reject their batches, only the later rejection counts
  toward skipping. A half that's already in line then stays whole, unless it's also a half of that
  one.

### Stuck batches
- When a question is sent again because its batch is stuck, those who were already waiting go along.
  The first worker to answer it, or to reject it alone, settles it for all of them. If the request
  that put it in line is canceled, it stays there for the others, and is held as they allow.
- A stuck batch only has the questions that it hasn't answered. When one of two stuck batches stops
  having a barred question, that question goes out as a half does.

### Memory
- A request is only accepted if 65% of the memory holds all that's in use, and 5 KB more for it and
  for every other open one.
- While a caller leaves its replies unread, its next requests wait. Up to 10,000 of the longest are
  kept for it, if they'd fit in 60% of the memory by the same count.
- A new connection is only accepted if 73% of the memory holds all that's in use, and 4 KB more for
  each open request.
- In each of those counts, a connection that has sent nothing yet takes 10 KB more than it uses.
- A newcomer waits to be accepted until 74% would also hold 96 KB for each that was let in during
  the last 20 ms. If it's to be refused and there isn't that room, it's closed after 2 ms, or as
  soon as the next one comes.
