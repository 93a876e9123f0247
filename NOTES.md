# Notes

## Rules that must always hold
1. I only receive the answer to my own request.
2. My good request is never reported as invalid because of someone else's bad one.
3. If someone else cancels a request that we share, or leaves, I still get my answer.
4. My worker is never sent more items than its limit.
5. While I stay connected, each of my requests gets exactly one reply, by its deadline. Only when
   very many run out together are their own timeouts late, as README.md says.
6. The relay never holds my request so long that a free worker can't answer it in time.
7. My request doesn't time out unsent while batches leave that had room for it and, by the learned
   costs, could have carried it with everyone in time. Halves are the exception. So is a batch that
   goes ahead of a half, if my request is due after that half and has time to spare.
8. Taking my request along doesn't, by the learned costs, make another one in that batch late.
   The exception is a passed-over request that shares one of the batch's lookups: the batch is only
   cut down for it if the worker has a batch to spare.
9. A request that I ask after a batch is stuck doesn't time out waiting for it while another worker
   is free, unless two stuck batches have my question.
10. While two stuck batches have a question, and requests for it keep overlapping, it isn't sent to
    a third worker. That's an exception to rules 6 and 7.
11. However many requests of another kind run out of time together, mine are still served meanwhile.
    The same goes for however many become hurried, stall, leave or are answered together, and
    however many of that kind's workers disconnect together.
12. Once my request is hurried, it's never kept waiting for a fuller batch. It's hurried when its
    hold limit has run out, or I've named it in `hurry`.
13. My hurried request doesn't time out waiting for a stuck batch while a free worker has time for
    it, unless two stuck batches have my question.
14. Nobody else's `hold` or `hurry` changes my deadline or my place in line.
15. Once one half of a rejected batch has been answered in full, my worker isn't sent the other, if
    that has several items and none has been sent yet. It's halved at once, as if it were rejected.
16. Each request in a half that's skipped still gets exactly one reply.
17. My good request isn't `failed` by workers that have never answered a batch, while one that has
    could answer it in time.
18. If a worker comes free in time for my request, it doesn't time out unsent behind work that the
    same worker could have done afterwards, in time. README.md says how that's judged.
19. Where deadlines are alike, rule 18 costs an overloaded worker no answers, with or without bad
    items.
20. Once a caller has left, its requests and its unread replies stop costing me anything within
    moments, however short of memory the relay was when it left.
21. Replies that someone else leaves unread may get me `busy`, but never get my connection reset.

## Other rules
- A hold leaves time to find one bad item, so that its neighbors don't time out. That makes batches
  smaller when deadlines are tight.
- Halves and passed-over requests that would go ahead of a held batch also go ahead of a hurried
  one.
- Being hurried costs a request nothing in its place in line. But a batch that leaves early still
  occupies a worker, and a stuck batch's questions make the next one larger, so a tight deadline may
  be missed.
- A request stops ending anyone's hold as soon as its caller has left or its deadline has passed,
  even if the relay has yet to clear it away.
- If a hurried request puts its question in line again and is then canceled, the question stays in
  line for those who share it, and is held as they allow.
- A request may share a lookup that a worker has already begun, so its answer may have been read
  just before it was asked. That suits lookups, and not writes. No answer is cached.
- When a question is sent again because its batch is stuck, those who were already waiting go along.
  The first worker to answer it, or to reject it alone, settles it for all of them.
- A stuck batch only has the questions that it hasn't answered. When one of two stuck batches stops
  having a question that was kept from a third worker, that question goes out as a half does.
- Once 250 requests share a lookup, the next identical one starts another, so that one answer
  can't hold up everyone else. A worker may then see the same payload twice in a batch.
- A request whose `timeout` is overdue isn't tried on a worker. If it's already with one, or in a
  half, it may still get its answer instead.
- A worker needs a token, since it sees requests and writes answers. Callers need none.
- A deadline counts from when the relay takes up the request. While a caller leaves its replies
  unread, its next requests wait. Up to 10,000 of the longest are kept for it, if they'd fit in 60%
  of the memory, by the count below.
- A connection that closes, even just its sending side, cancels its requests.
- A shutdown doesn't wait for open requests. Callers get an `error` line, and have to ask again.
- A request of a kind that has no worker waits for one, until its deadline.
- A worker gets its first batches at once, until it has answered one in full. After that its costs
  come from the last 32 that it answered in full, and `stats` leaves out a one-off slow one too.
- A worker that has answered just one size isn't sent a much larger batch unless it would be in time
  even if it were slower in proportion. That caution may cost part of its first burst.
- Batches are planned to be done with 5% of each request's time to spare, and a hold ends a further
  20 ms early. They also allow for as much as the worker's recent batches overran its costs. A request
  may use up its own margins to go along with a batch, but nobody else's.
- The earliest deadlines go first. If a batch of all that's waiting would miss one, it leaves out as
  many as it must of those that have time to spare. If that isn't enough, that request is passed
  over. Those fill the room in later batches, latest deadline first, and ahead of any that have time
  to spare. They get a batch of their own when a worker has time to spare. Any that seem too late
  even for a batch of one are only tried then, and after the others. Full batches and halves only
  give way to one that can be saved, and only if they'd still be in time.
- A worker that's too slow for a passed-over request isn't tried on it while a busy one should have
  time for it, and isn't 20 ms overdue. That doesn't apply to a worker that has been timed just once.
- Of the free workers that would be in time, the one that spends least on each item gets the batch.
  If none would, the batch waits for a busy worker that could take all of it in time. Meanwhile free
  workers still get the halves, and the passed-over requests that they can answer in time.
- A half only goes to a worker that has never answered a batch in full if no free one that has would
  be in time.
- The halves of a failed batch are never held, though they wait for more urgent requests. No new
  request is added to them, unless it's identical to one that's there. A half is as urgent as the
  most urgent request that wants it now.
- A half is split before it's sent if some of its items have time for a search of it and some
  haven't, and the urgent ones go first. That isn't done where README.md says that nothing has time
  to spare because deadlines are alike.
- The unanswered items of a worker that disconnects, hangs or breaks the protocol are halved too.
  Neither of those halves is skipped because the other was answered.
- A half is answered in full once each of its items has been answered since the rejection, in
  however many batches. If one is dropped unanswered because nobody wants it, that may have been the
  bad one, so the other half is sent.
- A half is skipped even if some of its own requests have ended. What's still wanted of it is halved.
- If a question was with two workers and both reject their batches, only the later rejection counts
  toward skipping. A half that's already in line then stays whole, unless it's also a half of that one.
- A request is only accepted if 65% of the memory holds all that's in use, and 5 KB more for it and
  for every other open one. All callers share that memory, and none has a quota of it.
- A new connection gets `error the relay is full` unless 73% of the memory holds all that's in use,
  and 4 KB more for each open request.
- A caller is disconnected after 60 s of silence, counted from its latest deadline if that's later.
  Any connection that reads nothing of what it's sent for 60 s is too, or for 1 s if it has closed
  its sending side. An idle worker may stay.
