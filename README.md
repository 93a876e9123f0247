# Batching request relay

A TCP relay for workers that can do fifty lookups almost as quickly as one. Callers ask one at a time. The relay folds identical requests together, learns each worker's fixed and per-item cost, and holds a batch until it's full or waiting longer would endanger a deadline. If a worker rejects a batch, the relay halves it until the bad item stands alone. It keeps everything in memory.

The relay belongs on a private network, because callers need no token and nothing is encrypted.

## Try it
Build it, and start it with the sample worker, which squares numbers:

    stet build
    TOKEN=$(python3 -c 'import secrets; print(secrets.token_hex(16))')
    WORKER_TOKENS=demo:$TOKEN tmp/main --listen 127.0.0.1:7400 &
    sleep 1
    python3 examples/worker.py 7400 $TOKEN &

Then ask four questions, in bash, and allow each 500 ms:

    exec 3<>/dev/tcp/127.0.0.1/7400
    printf 'ask a square 500 7\nask b square 500 12\nask c square 500 pear\nask d square 500 12\n' >&3
    head -4 <&3 | sort

The replies are:

    invalid c not a number
    ok a 49
    ok b 144
    ok d 144

`WORKER_TOKENS` is a list of `NAME:TOKEN`, separated by commas. `--worker-timeout` is how long a worker may take over one batch, and is `30s` unless you set it. `STET_MEMORY=2G` limits the relay's memory.

## The protocol
Callers and workers use the same port. They send lines of UTF-8, of up to 4,096 bytes, with no control character but tab. A `TAG` or a `KIND` is 1 to 64 printable ASCII characters with no space. A `PAYLOAD`, `ANSWER` or `REASON` is the rest of its line, and may be empty. Anything else gets `error REASON`, and the connection is closed.

### Callers
| Send | To |
|-|-|
| `ask TAG KIND MS PAYLOAD` | Make a request, with a deadline from 1 to 3,600,000 ms away. The relay may use most of that time to fill a batch. You choose the tag, and may use it again after its reply |
| `cancel TAG` | Withdraw a request. This does nothing if it has already ended |
| `stats KIND` | Get `stats N`, and then N lines of `worker NAME limit=… batches=… items=… fixed_us=… per_item_us=…` |

You can have 10,000 requests open on a connection. Each gets one of these replies, in any order:

| Reply | Meaning |
|-|-|
| `ok TAG ANSWER` | A worker answered it |
| `invalid TAG REASON` | A worker rejected it in a batch of its own |
| `failed TAG` | Three workers disconnected or hung while it was their only item |
| `timeout TAG` | Its deadline passed |
| `canceled TAG` | You canceled it |
| `busy TAG` | You have too many open, or the relay is short of memory |

### Workers
A worker begins with `worker KIND LIMIT TOKEN`, where the limit is 1 to 1,000 items, and gets `ready`. After that it's sent one batch at a time, as `batch NUMBER N` and then N lines of `item ID PAYLOAD`. To work on several at once, open more connections.

| Send | To |
|-|-|
| `answer ID ANSWER` | Answer one item, in any order. The batch ends with its last answer |
| `reject NUMBER REASON` | End the batch, because one of its items is bad. Those that you've answered stay answered |

For trouble of your own, such as a database that's down, disconnect instead of rejecting. An item may be sent more than once, so a lookup has to be safe to repeat.

## What the relay has to guess
It fits a line, a fixed cost plus a cost for each item, to a worker's last 32 batches. The rules below say who is expected to be in time. A hold is more cautious: it allows for a larger batch being slower in proportion, for a smaller one being no quicker, and for any slow batch happening again.

**A size that it has never tried** is expected to be on that line. Until a worker has answered two sizes there's no line, so one more item is taken to be free, and a batch that's larger still to be slower in proportion. This stops working:
- If a worker gets much slower above some size, or its small batches are too noisy to show the cost of an item. Its first large batch or two may then be late as a whole. Give such a worker a lower limit.
- If a new worker's first deadlines leave no time for one cautious batch before the rest. Some of those requests time out.

**A slow batch** is taken for a one-off, and left out of the line, if it took over a quarter longer than both the line and the batches before it would suggest. Only one of the 32 can be left out. Batches are planned as if any other delay would happen every time, but a request that the line alone says would be in time can still go along. This stops working:
- If a worker is slow twice in 32 batches. The second time is a surprise, so that batch may be late as a whole. It also bends the line until it's forgotten, and some requests may time out that could have been answered.
- If the slow batch is one of a worker's first few, or much its largest. It may then look like a cost for each item, which keeps batches small until another large one shows otherwise.

## What's proved, and what's tested
**Proved:**
- The batch that's put together for a worker never has more items than that worker's limit.
- The requests that are found for an item's id are exactly those that are waiting for it, and each asked that item's kind and payload. An id never comes to mean another question, and identical open requests share one.
- Closing a request, as a cancel does, leaves every other request waiting for the same lookup, and that lookup on record.
- The rule that judges a failed batch blames an item only if it was sent alone. Otherwise its two halves hold all of the unanswered items. So if a worker only rejects batches that have a bad item, that rule never blames a good one.
- The rule that paces a free worker only holds a batch that has room, and for so short a time that, by the learned costs, it would meet its earliest deadline with one more item in it.
- The rule that adds a request to a batch only refuses one that would be late or would make the batch late, by the times that it's given. Every deadline that the batch was expected to meet, it still is. Offering it each request that was passed over, with the right times, is only tested.

**Only tested:** the code that joins those rules up. That's reading and writing lines, crossing answers off a batch, taking each reply to its connection, keeping lookups queued until they're answered, giving each request exactly one reply, the timers, and learning the costs. So are the time that's kept for finding a bad item, the choice among workers, and the behavior under overload. The tests play random traffic against the rules in NOTES.md, check who is in each batch and who was left behind, run the whole server on a simulated network, and run the built one with the largest sizes and with little memory.

Meeting a deadline isn't guaranteed, since workers may be busy or slower than they were.
