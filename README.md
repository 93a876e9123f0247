# Batching request relay

Some workers can do fifty lookups almost as quickly as one, but their callers ask one at a time. This relay sits between them, over TCP. It gathers requests into batches, folds identical ones together, and deals the answers back. It learns how long each worker takes, and holds a batch until it's full or waiting longer would endanger a deadline. If a worker rejects a batch, the relay halves it until the bad item stands alone.

The relay keeps everything in memory. Run it on a private network, because callers need no token and nothing is encrypted.

## Try it
In bash, build the relay and start it with the sample worker, which squares numbers:

    stet build
    TOKEN=$(python3 -c 'import secrets; print(secrets.token_hex(16))')
    WORKER_TOKENS=demo:$TOKEN tmp/main --listen 127.0.0.1:7400 &
    RELAY=$!
    sleep 1
    python3 examples/worker.py 7400 $TOKEN >/dev/null &

Then ask four questions, and allow each 500 ms:

    exec 3<>/dev/tcp/127.0.0.1/7400
    printf 'ask a square 500 7\nask b square 500 12\nask c square 500 pear\nask d square 500 12\n' >&3
    head -4 <&3 | sort

The replies are:

    invalid c not a number
    ok a 49
    ok b 144
    ok d 144

Stop the relay with `kill $RELAY`, and the worker stops too.

## Running it
| Setting | What it does |
|-|-|
| `--listen HOST:PORT` | Callers and workers both connect here. |
| `WORKER_TOKENS` | This variable lists the workers' tokens, as `NAME:TOKEN` separated by commas. |
| `--worker-timeout` | A worker that takes longer than this over a batch is disconnected. The default is `30s`. |
| `--hold` | Each caller starts with this hold limit, from `0s` to `1h`. The default is `1h`. |
| `STET_MEMORY` | This variable limits the relay's memory, as in `STET_MEMORY=2G`. |

The relay exits with 2 for a bad setting, and with 1 if it can't listen. On SIGTERM it sends everyone `error the relay is shutting down` and exits with 0, so open requests have to be asked again.

## The protocol
Both sides send lines of UTF-8, of up to 4,096 bytes. Yours may end in LF or CR LF, and the relay's end in LF. A line has no control character but tab, and no U+2028 or U+2029. A `TAG` or a `KIND` is 1 to 64 printable ASCII characters with no space. A `PAYLOAD`, `ANSWER` or `REASON` is the remainder of its line, and may be empty. Anything else gets `error REASON`, and the connection is closed.

### Callers
| Send | What it does |
|-|-|
| `ask TAG KIND MS PAYLOAD` | This makes a request, with a deadline from 1 to 3,600,000 ms away. You choose the tag, and may use it again after its reply. |
| `cancel TAG` | This withdraws a request, unless it has already ended. |
| `hold MS` | This sets the hold limit of what you ask afterwards on this connection, from 0 to 3,600,000 ms. There's no reply. |
| `hurry TAG` | This ends that request's hold now, if it's open. There's no reply. |
| `stats KIND` | You get `stats N`, and then N lines of `worker NAME limit=… batches=… items=… fixed_us=… per_item_us=…`. |

A connection can have 10,000 requests open. Closing it, or just its sending side, cancels them with no reply. Otherwise each gets one of these replies, in any order:

| Reply | Meaning |
|-|-|
| `ok TAG ANSWER` | A worker answered it. |
| `invalid TAG REASON` | A worker rejected it in a batch of its own. |
| `failed TAG` | Three workers disconnected or hung while it was their only item. |
| `timeout TAG` | Its deadline passed. |
| `canceled TAG` | You canceled it. |
| `busy TAG` | You have too many open, or the relay is short of memory. |

### Workers
A worker begins with `worker KIND LIMIT TOKEN`, where the limit is 1 to 1,000 items, and gets `ready`. It's then sent one batch at a time, as `batch NUMBER N` and N lines of `item ID PAYLOAD`. To work on several at once, open more connections.

| Send | What it does |
|-|-|
| `answer ID ANSWER` | This answers one item, in any order. The batch ends with its last answer. |
| `reject NUMBER REASON` | This ends the batch, because one of its items is bad. Those that you've answered stay answered. |

If an answer wouldn't make a valid line, encode it or reject the batch. For trouble of your own, such as a database that's down, disconnect instead of rejecting. An item may be sent more than once, so a lookup has to be safe to repeat.

## Getting answers sooner
The relay may use most of a request's time to fill a batch. A *hold limit* says how long it may wait for that, counted from the same moment as the deadline. A request is *hurried* once its limit has run out or `hurry` has named it. The relay then stops waiting for a fuller batch of that kind, and the others that are waiting go along. A hurried request keeps its deadline and its place in line, and may still wait for a busy worker.

Set the deadline to the longest that an answer is useful, and the hold limit to the delay that you can accept on every request. Once or twice a batch's time is a good start. With a worker that takes 10 ms, `hold 20` gives one caller about 30 answers a second, and ten such callers still share every batch. With `hold 0`, the first of a burst goes alone, so if you know which question is your last, leave the limit high and `hurry` that one.

## How it works
Identical requests share one *lookup*, which a worker sees as one item. A worker is *timed* once it has answered a batch in full. The relay fits a line, a fixed cost plus a cost for each item, to its last 32 such batches.

**The earliest deadlines go first.** A request has *time to spare* if it would be in time after all that's due before it and one more batch as large. A batch leaves such requests out if it would otherwise miss an urgent one. If that isn't enough, the urgent one is *passed over*, and fitted in later if there's time.

**A rejected batch is halved,** apart from what was answered, and the more urgent half goes first. Once one half has been answered in full, the bad item must be in the other, so that one is split again without being sent. If only o is bad among a to p, a worker is sent six batches: a to p, a to h, i to l, m and n, o, and p. While a half waits, other batches leave out what's due after it and has time to spare.

**A lost worker's batch is halved too,** whether it disconnected, hung or broke the protocol. An untimed worker may be broken itself, so its loss doesn't count toward `failed` while its kind has a timed one.

**A batch is *stuck*** once it has taken twice as long as expected and 50 ms more, or one second on an untimed worker. One of its questions then goes in line again if someone asks it anew, or a request for it is hurried. The stuck worker's answers still count. A question may be what hangs workers, so while two stuck batches have it, and requests for it keep overlapping, it's *barred* from a third.

## What's proved, and what's tested
The compiler proves that an answer only goes to those who asked its question, that a request is only called invalid if it was rejected alone, that canceling a shared request leaves the others open, that no batch exceeds its worker's limit, and that no request gets two replies. How soon a reply comes, and what happens when memory is short, are only tested.

The proofs are about the relay's state. They run from an event, such as a request or an answer, to the messages that it posts for each connection. An event that panics is outside them, but it changes nothing, and ends any connection that it came from. The rules below are numbered as in NOTES.md.

| Rule | What's proved | What's only tested |
|-|-|-|
| 1. My own answer | A worker's answer is accepted just if it owes that item. It's posted unchanged to everyone who is waiting for the item and to nobody else, and each of them asked the very question that the worker was sent. No other event posts an `ok`. | Lines are read and written correctly. |
| 2. Never wrongly invalid | `invalid` is only posted when a worker rejects a batch of just one item, and goes to those who asked that item's question. Any other rejection ends no request, and its halves hold all of the unanswered items. | |
| 3. Others can't cancel mine | A cancel, or a caller's leaving, leaves every other request open, with the same lookup and deadline. A lookup that's wanted by a caller who hasn't left is always in line, owed by a worker of its kind, or barred. Every batch has a time at which its worker is given up on. | That time is `--worker-timeout`, and a closed connection cancels its requests. |
| 4. The limit | No batch has more items than the limit that its worker joined with. | The limit is read correctly from the greeting. |
| 5. One reply | A request is either opened with its deadline, or gets `busy` at once for its caller's quota or a report of low memory. Unless its caller leaves, it's closed just when one reply is posted for it, even if its half is skipped. A `timeout` is never early. | The reply comes at all, and by the deadline. Low memory is noticed. `failed` comes just when it should. |
| 6. Not held too long | While a lookup is in line and a worker of its kind is free, a timer is set. The relay only waits if some worker could then answer all that's waiting in time, or one request if all were passed over. It never waits while there's a half, or a passed-over request that a free worker has time for. It only waits past a hold limit if every free worker is too slow for what's waiting. It only passes a request over if they all are, even without those that have time to spare. | The right requests have time to spare. `hurry` or a new limit ends a hold that has begun, and a request that has ended or is with a worker doesn't. `hold` and `--hold` are read correctly. |
| 7. Not left behind | Filling a batch from a queue only stops when it's full, or the next in line would be late, would use up another's time or margin, or is due after a half. | Both queues are tried, nobody further back could have gone, and whoever stays behind a half has time for another batch. With one worker, nobody is lost behind work that could have waited, allowing for one batch of all the urgent requests. |
| 8. Not made late | If a request was expected to be in time when it joined a batch, it still is once the batch is filled. | The deadlines of all who share an item are counted. |
| 9. Not left to a stuck batch | A new request's lookup, or one that's found to be hurried in a stuck batch, is then in line, in a batch that isn't stuck, or barred, unless its callers have left. A lookup is only barred while two workers owe an answer to its question. | Batches count as stuck at the right time, and those two are. Hurried lookups are found on time, and what's put in line is served. |
| 10. No third worker | | The whole rule is tested. |
| 11. Served meanwhile | | The work of each event is counted, and the built relay is timed beside up to 300,000 requests. Crowds that are hurried or stall together, and workers giving way, are only timed. |
| 12. My deadline and my place | A request has the deadline that it asked for. `hurry` ends no request and changes no deadline, and neither it nor a hold limit changes the order of the queues. When the relay first weighs what a free worker should do, a limit can only shorten a hold. | Batches then leave in that order, as in a plain model. |
| 13. No half that's bound to be rejected | | The whole rule is tested against a plain model, and with the largest batches. |
| 14. Not failed by a broken worker | Losing an untimed worker ends no request, while its kind has a timed one. | A worker is timed just when it answers a batch in full, and the item then reaches a healthy one. |
| 15. As many under overload | | Six overloads each have to answer as many requests as they did with nothing put off. |
| 16. A caller that has left costs nothing | | Clearing a caller away works however short memory is, and the built relay has its memory back within 2 s. |
| 17. Not reset for unread replies or a flood | | The built relay is tried with eight kinds of job, and with floods of up to 4,000 connections that send nothing, part of a line or whole lines. |

Rules 6 to 8 are proved of each choice that the relay makes, by its own estimates. It's only tested that those estimates are good, that it chooses from the right facts about what's waiting, and that it chooses again when something changes.

It's also proved that identical open requests share one lookup until it has had 250 at once, and that no more than that wait for one answer. A payload, an answer or a reason is proved to have no byte below a space but tab, so it can't hide a CR or an LF. Refusing the other control characters and Unicode's line ends is only tested.

The proofs rely on three things that are checked on every call: a queue of deadlines that has entries gives one, the one it gives is current, and a caller who is being cleared away has left. It's only tested that the one it gives is the earliest, that timers fire when they're due, and that posted messages reach their connections. So are the time that's kept for finding a bad item, the order of halves, the choice among workers, and when a passed-over request gets its own batch.

The tests play random traffic, with workers that reject, crash, hang and answer out of turn, and accept only the replies that each event calls for. They also run the whole server on a simulated network, and the built one with the largest sizes and with little memory. To check it all, run `stet prove --thorough` and `stet test --thorough --scripts`. The three scripts in slow/ try more crowds, more floods and up to 512 MB, and are run by hand.

## Limits
Meeting a deadline isn't guaranteed, since workers may be busy or slower than they were.

### Memory and connections
- **Allow at least `64M`,** or the largest batch may get its worker disconnected.
- **The relay keeps room for the longest answer to every open request.** With 128 MB it accepts about 12,000 short requests, or 11,000 with a hold limit.
- **All callers share the memory,** so one can get everyone else `busy`. It only has to leave its replies unread, or with 128 MB fill two connections with hour-long requests for a kind that has no worker.
- **A large job should read while it sends,** since a caller that isn't reading is only read while there's memory to spare. With 128 MB, one that sends 8,000 questions of 4,000 bytes before reading any answers of that size stalls until it's disconnected, while 6,000 get through.
- **A connection that reads nothing for 60 s is dropped,** or for 1 s if it has closed its sending side. If it has stalled and then only shuts its socket down, that may not be noticed before the 60 s.
- **Half a line has only 60 s,** whatever the deadline or `--worker-timeout`. The connection is then closed with no `error` line.
- **Each connection takes about 15 KB,** and counts as 22 KB until it has sent something. With 128 MB, about 700 more fit when requests and unread replies have all that they may, or 500 silent ones. Beside 1,000 silent ones, about 9,000 short requests fit. There are never more than about 25 connections for each MB, or three quarters of the limit on open files.
- **Further newcomers get `error the relay is full`,** workers included, and nobody is dropped to make room for them. So silent connections can keep others out until their 60 s are up.
- **In a flood, newcomers wait their turn,** and some that are refused are reset before they can read why. The last of 3,000 waited under a second. Any that overflow the system's queue, which usually holds 4,096, wait for TCP to try again. A flood of 19,000 cost nobody their connection with 64 MB.
- **Very many accepted connections that send long requests together can still get anyone reset.** Each then takes from 25 KB to about 100 KB, and room is only kept for one line from each that was silent. With 64 MB full of unread replies, 400 can each send 80 KB at once, but 1,500 got callers reset. So did 1,500 that each sent two of the longest lines. Allow 1 MB for each six connections that may do that.

### Very large jobs
- **Timeouts are late if very many are due together.** Allow about 3 s for each 100,000: the last of 100,000 came under 1 s late, of 300,000 up to 8 s, and of a million about 28 s. Connections take turns, but each one's timeouts go in order, so give a bulk job its own.
- **A large job pauses everyone briefly.** Growing or tidying the tables took up to 0.1 s with 300,000 requests open, and 0.15 s with a million. Closing connections takes about 0.03 s for each 1,000. A kind's workers give way to everyone else after about 2 ms, so when 2,000 left a job of 300,000 identical requests, others waited under 0.1 s.
- **Stalled workers that answer together can hold others up for longer.** When 100 do so for 300,000 hurried requests on 1,000 connections, another kind sometimes waits up to 0.4 s. `slow/any_crowd.py spread 20ms answer` failed for that in 7 of 21 runs.
- **Over 250 identical requests are several items.** One batch may have the same payload twice, and a popular question that crashes or hangs workers can take more of them.

### Urgent and hurried requests
- **A batch that has left isn't called back,** and none is cut down to fit `--worker-timeout`. Give a worker a limit that it can finish well within that and your shortest deadline.
- **Hurrying makes more and smaller batches,** since the shortest limit ends the hold for the whole kind. A tight deadline is then likelier to find no worker free.
- **Time to spare is judged roughly.** Deadlines are counted up to 10% early, searches for bad items aren't counted, and only one worker is. So a job that four would finish in 14 of its 40 s has none, and urgent requests may time out behind it.
- **An urgent request can be lost behind others** that have less than one of their own batches to spare, behind a half that has a passed-over request, or on an untimed worker.
- **Where deadlines are *alike*, an overloaded worker's batches stay full.** They're alike if none was over twice as long as another since the kind last had no requests. Nothing then has time to spare once a batch has been rejected, or while most of the line has been passed over.
- **Sharing a question can cost a request its answer.** If a worker that's too slow for it already has that question, it isn't sent again until the batch is stuck.

### Bad items
- **A few bad items can overload a worker.** With 1% bad, 1,000 requests a second, 500 ms deadlines and one worker that takes 10 ms for up to 50, 17% timed out.
- **A half can't always be skipped.** It's sent if a worker is free for it before the other has been answered, if the other was rejected or had an item dropped unanswered, or if its batch's worker was lost. A half of one item is always sent, so nobody gets `invalid` by elimination.
- **A slow worker may be given a half that it can't answer in time,** since a half doesn't wait for a quicker one that's busy.
- **An urgent request may share a batch with a bad item** when no half is waiting, and have no time left for the search.

### Broken workers
- **A timed worker's loss always counts.** When a replica's database goes down, each three of its old connections can get a good request `failed`. So can a process that closes its connections one by one to restart, or any three workers if none of the kind is timed.
- **A question that crashes workers takes more than three.** Only those that had it alone count, so in a batch of 16 it took seven.
- **An item is tried on untimed workers any number of times** while all the timed ones are busy, stuck or too slow. It may crash them until it times out.
- **A broken worker still gets new requests at once,** and they come back in small batches. Under a heavy load, that can cost answers.

### Stuck batches
- **Requests that were asked before a batch was stuck stay with it,** and may time out, unless one is hurried or someone asks the same again.
- **A worker that's only slow looks stuck,** so its questions may be answered twice, and make the next batch larger. One that has been slow twice in 32 batches takes longer to count as stuck.
- **A question that hangs workers can take two of them** until `--worker-timeout`, and one hurried request is enough for that. It takes one more each time that it's asked after a gap with no request for it open.
- **A barred question's requests may time out.** That includes any good question that was in both batches, as all are when a batch of hurried requests is sent again together.

### Learned costs
- **A size that has never been tried is expected to be on the line.** If a worker gets much slower above some size, or its small batches are too noisy to show the cost of an item, its first large batch or two may be late. Give it a lower limit.
- **There's no line until a worker has answered two sizes.** Until then one more item is taken to be free, and a larger batch to be slower in proportion. If its first deadlines leave no time for one cautious batch before the others, some time out.
- **Only one slow batch in 32 is taken for a one-off.** One that took over a quarter longer than both the line and earlier batches suggest is left out of the line and of `stats`, though a hold still allows for it. A second may be late as a whole, and bends the line until it's forgotten, which can cost answers.
- **A slow batch can look like a cost for each item,** if it's one of a worker's first few or much its largest. Batches then stay small until another large one shows otherwise.
- **A worker that recovers from being too slow is trusted slowly.** Until its costs catch up, it's only tried on requests that no other worker has time for, so an overload may lose some that it could have answered.
