# Batching request relay

A TCP relay for workers that can do fifty lookups almost as quickly as one. Callers ask one at a time. The relay folds identical requests together, learns each worker's fixed and per-item cost, and holds a batch until it's full, waiting longer would endanger a deadline, or a caller wants its answer sooner. If a worker rejects a batch, the relay halves it until the bad item stands alone, and skips a half that's bound to be rejected. It keeps everything in memory.

The relay belongs on a private network, because callers need no token and nothing is encrypted. Callers also share all of its memory, so one of them can use it up: with 128 MB, two connections of hour-long requests for a kind that has no worker get everyone else `busy`.

## Try it
Build it, and start it with the sample worker, which squares numbers:

    stet build
    TOKEN=$(python3 -c 'import secrets; print(secrets.token_hex(16))')
    WORKER_TOKENS=demo:$TOKEN tmp/main --listen 127.0.0.1:7400 &
    sleep 1
    python3 examples/worker.py 7400 $TOKEN &

Then ask four questions, in bash, and allow each 500 ms:

    exec 3<>/dev/tcp/127.0.0.1/7400
    printf 'ask a square 500 7\nask b square 500 12\nask c square 500 pear\nask d square 500 12\n' >&3
    head -4 <&3 | sort

The replies are:

    invalid c not a number
    ok a 49
    ok b 144
    ok d 144

`WORKER_TOKENS` is a list of `NAME:TOKEN`, separated by commas. `--worker-timeout` is how long a worker may take over one batch, and is `30s` unless you set it. Batches aren't cut down to fit that, so give a worker a limit that it can finish in time. `--hold` is the hold limit that each caller starts with, from `0s` to `1h`, and is `1h` unless you set it. `STET_MEMORY=2G` limits the relay's memory. Allow at least `64M`, or the largest batch may get its worker disconnected.

## The protocol
Callers and workers use the same port. They send lines of UTF-8, of up to 4,096 bytes, with no control character but tab, and neither of Unicode's line and paragraph separators (U+2028 and U+2029). A `TAG` or a `KIND` is 1 to 64 printable ASCII characters with no space. A `PAYLOAD`, `ANSWER` or `REASON` is the rest of its line, and may be empty. Anything else gets `error REASON`, and the connection is closed.

### Callers
| Send | To |
|-|-|
| `ask TAG KIND MS PAYLOAD` | Make a request, with a deadline from 1 to 3,600,000 ms away. The relay may use most of that time to fill a batch, unless you limit that. You choose the tag, and may use it again after its reply |
| `cancel TAG` | Withdraw a request. This does nothing if it has already ended |
| `hold MS` | Limit how long each request that you ask afterwards on this connection may be held for a fuller batch, from 0 to 3,600,000 ms. It counts from the same moment as the deadline, and replaces `--hold` or your last `hold`. There's no reply |
| `hurry TAG` | End that request's hold now, as after the last of several questions. This does nothing if it isn't open, and there's no reply |
| `stats KIND` | Get `stats N`, and then N lines of `worker NAME limit=… batches=… items=… fixed_us=… per_item_us=…` |

You can have 10,000 requests open on a connection. Each gets one of these replies, in any order:

| Reply | Meaning |
|-|-|
| `ok TAG ANSWER` | A worker answered it |
| `invalid TAG REASON` | A worker rejected it in a batch of its own |
| `failed TAG` | Three workers disconnected or hung while it was their only item. See "A broken worker" for which ones count |
| `timeout TAG` | Its deadline passed |
| `canceled TAG` | You canceled it |
| `busy TAG` | You have too many open, or the relay is short of memory |

A `timeout` is never early, but it's late if very many requests run out together. The relay sends them 100 at a time, and serves everyone else in between. Allow about 3 seconds for each 100,000 that are due, on one core of an ordinary server: the last of 100,000 came under 1 s late, of 300,000 up to 8 s, and of a million about 28 s. Connections take turns, so one that has only a few due gets them within milliseconds. Give a bulk job its own connections, since each one's timeouts go in order, whatever their kinds. Others still wait while the relay's tables grow or are tidied, which took up to 0.1 s with 300,000 open and 0.15 s with a million.

A bulk job that leaves is cleared away 100 requests at a time, however many connections it had. Closing those holds others up for about 0.03 s for each 1,000. At most 250 identical requests share one item, and the workers of a kind give way to everyone else after about 2 ms of the relay's time, however many of them answer, join or leave together. When 2,000 left a job of 300,000 identical requests, others waited under 0.1 s.

### When memory is short
A reply stays in memory until its caller reads it, so the relay keeps room for the longest answer to every open request. With 128 MB it accepts about 12,000 short requests, or 11,000 that have a hold limit, and the rest get `busy`. A caller that doesn't read can get others `busy`, but they keep their connections. Once it closes, its memory is free again within moments.

The limits are:
- Connections take memory too, about 15 KB each. With 128 MB, about 700 more fit when requests and unread replies have all that they may. Further ones, workers included, get `error the relay is full`. In a flood of those, some are reset before they can read it.
- A caller that goes on sending without reading is only read while there's memory to spare. After that each side waits for the other, and it's disconnected once it has read nothing for 60 s. If it only shuts its socket down meanwhile, without closing it, that may not be noticed sooner.

### Choosing a hold limit
A deadline says when you give up, and a hold limit says how long you'll wait for company. A request is *hurried* once its limit has run out or `hurry` has named it. The relay then stops waiting for a fuller batch of its kind, and the others that are waiting go along. It keeps its deadline and its place in line, and still waits for a busy worker where any request would. If its batch is stuck, its question goes in line again by itself.

Set the deadline to the longest that an answer is still useful, and the limit to the delay that you can accept on every request. An answer then takes about the limit plus one batch, or more if the workers are busy. Once or twice a batch's time is a good start: with a worker that takes 10 ms, `hold 20` gives one caller about 30 answers a second, and ten such callers still share every batch. If you know which question is your last, leave the limit high and `hurry` that one. With `hold 0`, the first of a burst goes alone. `--hold` does the same for clients that don't send `hold`.

It has two costs:
- **More and smaller batches.** Each pays the worker's fixed cost, and the shortest limit ends the hold for everyone of that kind. Workers are busy more often, so a request with a tight deadline is likelier to find none free.
- **A second worker lost to a question that hangs them.** One hurried request is enough to send it to two, and each is out of use until `--worker-timeout`. A batch that's only slow may be done twice.

### Workers
A worker begins with `worker KIND LIMIT TOKEN`, where the limit is 1 to 1,000 items, and gets `ready`. After that it's sent one batch at a time, as `batch NUMBER N` and then N lines of `item ID PAYLOAD`. To work on several at once, open more connections.

| Send | To |
|-|-|
| `answer ID ANSWER` | Answer one item, in any order. The batch ends with its last answer |
| `reject NUMBER REASON` | End the batch, because one of its items is bad. Those that you've answered stay answered |

If an answer wouldn't fit on a line, or has a character that isn't allowed, reject the batch or encode the answer. For trouble of your own, such as a database that's down, disconnect instead of rejecting. An item may be sent more than once, so a lookup has to be safe to repeat.

### A broken worker
When a worker is lost, the relay can't know whether the item or the worker was at fault. Its rule is that **a connection that has never answered a batch in full doesn't count toward `failed`, while its kind has one that has.** What it left unanswered goes to one that has, if that's free and would be in time. The limits are:
- A connection that has answered a batch always counts. So when a replica's database goes down, its old connections can get a good request `failed`, one for each three of them. So can any three, if no worker of the kind has answered yet.
- While all that have answered are busy, stuck or too slow, an item is tried on the others any number of times. It may time out that way, and one that crashes workers keeps crashing them until then.
- A broken worker still gets new requests at once, and they come back in small batches. So under a heavy load, it can still cost answers.

### Finding a bad item
What's unanswered of a rejected batch is split in two, and the more urgent half goes first. Once one half has been answered in full, the bad item must be in the other, so that one isn't sent. It's split at once, as if it had been rejected, and the same goes for its own halves. If only o is bad among a to p, one worker is sent six batches: a to p, a to h, i to l, m and n, o, and p.

A half is still sent:
- If the half that went first was rejected, since this one may be good.
- If a worker is free for it before the other has been answered. No half waits for the other, and one that's partly sent carries on.
- If its batch wasn't rejected, but its worker disconnected, hung or broke the protocol.
- If an item of the other half was canceled or timed out and never answered, since that may have been the bad one.
- If it has just one item. Nobody gets `invalid` by elimination, because the item that caused the rejection may have been answered on its second try.

With 1% bad items, 1,000 requests a second, 500 ms deadlines and one worker that takes 10 ms for up to 50, skipping cut the timeouts from 27% to 17% in one run.

### Urgent requests beside a bulk job
The earliest deadlines go first. A batch is cut short for an urgent request if the rest of the line has *time to spare*, and a half waits for it too. While a half waits, a batch doesn't take along what's due after it and has time to spare, so the job's bad items don't get the urgent requests rejected.

A request has time to spare if, by one worker's learned costs, it would be in time after all that's due before it and one more batch as large. Deadlines are counted up to 10% early for that. The limits are:
- A batch that has left isn't called back. So give a worker a limit that it can finish well within your shortest deadline.
- A request can be lost behind others that are nearly as urgent, if they have less than one of their own batches to spare. It can also be lost behind a half that has a passed-over request, or on a worker that hasn't been timed.
- Searches for bad items aren't counted, so a job with many may have less time than it seems to.
- Deadlines are *alike* if, since the kind last had no requests, none was over twice as long as another. Then nothing has time to spare once a batch has been rejected, or while most of the line has been passed over. That keeps an overloaded worker's batches full.
- When no half is waiting, an urgent request may share a batch with a bad item, and have no time left for the search.

## What the relay has to guess
It fits a line, a fixed cost plus a cost for each item, to a worker's last 32 batches. The rules below say who is expected to be in time. A hold is more cautious: it allows for a larger batch being slower in proportion, for a smaller one being no quicker, and for any slow batch happening again.

**A size that it has never tried** is expected to be on that line. Until a worker has answered two sizes there's no line, so one more item is taken to be free, and a batch that's larger still to be slower in proportion. This stops working:
- If a worker gets much slower above some size, or its small batches are too noisy to show the cost of an item. Its first large batch or two may then be late as a whole. Give such a worker a lower limit.
- If a new worker's first deadlines leave no time for one cautious batch before the rest. Some of those requests time out.

**A slow batch** is taken for a one-off, and left out of the line, if it took over a quarter longer than both the line and the batches before it would suggest. Only one of the 32 can be left out. Batches are planned as if any other delay would happen every time, but a request that the line alone says would be in time can still go along. This stops working:
- If a worker is slow twice in 32 batches. The second time is a surprise, so that batch may be late as a whole. It also bends the line until it's forgotten, and some requests may time out that could have been answered.
- If the slow batch is one of a worker's first few, or much its largest. It may then look like a cost for each item, which keeps batches small until another large one shows otherwise.
- If a worker recovers from being too slow for any request. Until its costs catch up, it's only tried on those that no other worker has time for, so an overload may lose some that it could have answered.

**A stuck batch** is one that has taken twice as long as expected, and 50 ms more. That's by its worker's learned costs, with the allowance for any delay that's planned for. If the worker hasn't been timed, it's one second. A request that's asked after that doesn't wait for that batch: its question goes in line again, as a new one would, and identical requests still share it. The same happens as soon as a request in that batch is hurried, and then it isn't held. The worker keeps its connection until `--worker-timeout`, and its answers still count. The limits are:
- Requests that were asked before the batch was stuck stay with it, and may time out, unless one of them is hurried or someone asks the same again.
- A worker that's only slow looks the same, so its questions may be answered twice. One that has been slow twice in 32 batches is expected to be slow, and takes longer to count as stuck.
- The question may be what hangs workers. So while two stuck batches have it, and requests for it keep overlapping, it's *barred*: no third worker is sent it, and those requests may time out. That includes any good question that was in both batches, as all are when a batch of hurried requests is sent again together.
- Once no request for a question is open, the next one is sent as any new one is. So a question that hangs workers can take two of them at a time, and one more after each such gap.

## Other known limits
REVIEWS.md has the steps for all but the last of these.
- **A restart can get good requests `failed`.** A process that closes its connections one by one counts as a lost worker for each that's sent the item meanwhile.
- **A question that crashes workers takes more than three.** Only those that had it alone count, so in a batch of 16 it took seven.
- **A slow worker may be given a half that it can't answer in time,** since a half doesn't wait for a quicker one that's busy.
- **Sharing a question can cost a request its answer.** If a worker that's too slow for it already has that question, it isn't sent again until the batch is stuck.
- **Time to spare is judged as if there were one worker.** So a job that four would finish in 14 of its 40 s has none, and urgent requests may time out behind it.
- **Half a line has only 60 s,** whatever the deadline or `--worker-timeout`. The connection is then closed with no `error` line.
- **Over 250 identical requests are several items.** Those may go to several workers at once, so a popular question that crashes or hangs them can take more.

## What's proved, and what's tested
The compiler proves that an answer only goes to those who asked its question, that a request is only called invalid if it was rejected alone, that canceling a shared request leaves the others open, that no batch exceeds its worker's limit, and that no request gets two replies. How soon a reply comes, and what happens when memory is short, are only tested.

The proofs are about the relay's state. They run from an event, such as a request or an answer, to the messages that it posts for each connection. An event that panics is outside them, but it changes nothing, and ends any connection that it came from. The rules below are numbered as in NOTES.md.

| Rule | What's proved | What's only tested |
|-|-|-|
| 1. My own answer | A worker's answer is accepted just if it owes that item. It's posted unchanged to everyone who is waiting for the item and to nobody else, and each of them asked the very question that the worker was sent. No other event posts an `ok`. | Lines are read and written correctly. |
| 2. Never wrongly invalid | `invalid` is only posted when a worker rejects a batch of just one item, and goes to those who asked that item's question. Any other rejection ends no request, and its halves hold all of the unanswered items. | |
| 3. Others can't cancel mine | A cancel, or a caller's leaving, leaves every other request open, with the same lookup and deadline. A lookup that's wanted by a caller who hasn't left is always in line, owed by a worker of its kind, or barred. Every batch has a time at which its worker is given up on. | That time is `--worker-timeout`, and a closed connection cancels its requests. |
| 4. The limit | No batch has more items than the limit that its worker joined with. | The limit is read correctly from the greeting. |
| 5. One reply | A request is either opened with its deadline, or gets `busy` at once for its caller's quota or a report of low memory. Unless its caller leaves, it's closed just when one reply is posted for it, even if its half is skipped. A `timeout` is never early. | The reply comes at all, and by the deadline. Low memory is noticed. `failed` comes just when it should. |
| 6. Not held too long | While a lookup is in line and a worker of its kind is free, a timer is set. The relay only waits if some worker could then answer all that's waiting in time, or one request if all were passed over. It never waits while there's a half, or a passed-over request that a free worker has time for. It only waits past a hold limit if every free worker is too slow for what's waiting. It only passes a request over if they all are, even without those that have time to spare. | The right requests have time to spare. `hurry` or a new limit ends a hold that has begun, and a request that has ended or is with a worker doesn't. `hold` and `--hold` are read correctly. |
| 7. Not left behind | Filling a batch from a queue only stops when it's full, or the next in line would be late, would use up another's time or margin, or is due after a half. | Both queues are tried, nobody further back could have gone, and whoever stays behind a half has time for another batch. With one worker, nobody is lost behind work that could have waited, allowing for one batch of all the urgent requests. |
| 8. Not made late | If a request was expected to be in time when it joined a batch, it still is once the batch is filled. | The deadlines of all who share an item are counted. |
| 9. Not left to a stuck batch | A new request's lookup, or one that's found to be hurried in a stuck batch, is then in line, in a batch that isn't stuck, or barred, unless its callers have left. A lookup is only barred while two workers owe an answer to its question. | Batches count as stuck at the right time, and those two are. Hurried lookups are found on time, and what's put in line is served. |
| 10. No third worker | | The whole rule is tested. |
| 11. Served meanwhile | | The work of each event is counted, and the built relay is timed beside up to 300,000 requests. Crowds that are hurried or stall together, and workers giving way, are only timed. |
| 12. My deadline and my place | A request has the deadline that it asked for. `hurry` ends no request and changes no deadline, and neither it nor a hold limit changes the order of the queues. When the relay first weighs what a free worker should do, a limit can only shorten a hold. | Batches then leave in that order, as in a plain model. |
| 13. No half that's bound to be rejected | | The whole rule is tested against a plain model, and with the largest batches. |
| 14. Not failed by a broken worker | Losing an untimed worker ends no request, while its kind has a timed one. | A worker is timed just when it answers a batch in full, and the item then reaches a healthy one. |
| 15. As many under overload | | Six overloads each have to answer as many requests as they did with nothing put off. |
| 16. A caller that has left costs nothing | | Clearing a caller away works however short memory is, and the built relay has its memory back within 2 s. |
| 17. Not reset for others' unread replies | | The built relay is tried with eight kinds of job. |

Rules 6 to 8 are proved of each choice that the relay makes, by its own estimates. It's only tested that those estimates are good, that it chooses from the right facts about what's waiting, and that it chooses again when something changes.

It's also proved that identical open requests share one lookup until it has had 250 at once, and that no more than that wait for one answer. A payload, an answer or a reason is proved to have no byte below a space but tab, so it can't hide a CR or an LF. Refusing the other control characters and Unicode's line ends is only tested.

The proofs rely on three things that are checked on every call: a queue of deadlines that has entries gives one, the one it gives is current, and a caller who is being cleared away has left. It's only tested that the one it gives is the earliest, that timers fire when they're due, and that posted messages reach their connections. So are the time that's kept for finding a bad item, the order of halves, the choice among workers, and when a passed-over request gets its own batch.

The tests play random traffic, with workers that reject, crash, hang and answer out of turn, and accept only the replies that each event calls for. They also run the whole server on a simulated network, and the built one with the largest sizes and with little memory. To check it all, run `stet prove --thorough` and `stet test --thorough --scripts`. The two scripts in slow/ try more crowds and up to 512 MB, and are run by hand.

A *lookup* is a question that identical requests share. A request is *passed over* when the next batch would be too late for it, and it's then fitted in where there's time. A worker is *timed* once it has answered a batch in full.

Meeting a deadline isn't guaranteed, since workers may be busy or slower than they were.
