# Reviews
Each describes the relay as it was then. The first review's bug has since been fixed, and so have the second's five bugs and its gap 9. README.md gives the rest as limits.

## 2027-01-07, at 5b00c73
One bug was found. No caller got a wrong answer, a wrong `invalid`, two replies or none, and no batch was over its limit.

**Tried,** all through the built relay: the search for bad items, with six choices of them among a to p; odd and oversized lines, numbers and options; a wrong token; an answer cut short by a disconnect; 120 runs of random traffic, with callers that share, cancel, hurry and leave, and workers that reject, stall, crash and hang; steady loads and overload, on like and unlike workers; floods of lines that need no work; low memory; a shutdown while busy; a worker's restart; and a stall of every worker of a kind.

### Bug: while many questions are barred, other kinds time out, and recovery takes a minute
**Input.** One kind's database stalls during a bulk job that has a hold limit.
1. Start the relay with `--hold 20ms`.
2. On five connections, ask 50,000 different questions of kind `k`, with deadlines of 600,000 ms.
3. Join 100 workers of kind `k`, with a limit of 1,000. They read their batches, and don't answer yet.
4. Wait 5 s. Each question has now gone to two workers, as README.md says it will.

Then do either of these:
- **A.** Join one healthy worker of kind `o`, with a limit of 50, that takes 10 ms. For 5 s, ask it 2,000 different questions a second, with deadlines of 500 ms.
- **B.** End the stall: every `k` worker answers its whole batch at once, and each later one in 10 ms.

**The right answer.** In A, every `o` request gets `ok`. Its worker has time to spare, and rule 11 says that mine are still served however many of another kind become hurried together. In B, all 50,000 are answered in a second or two, and no worker is dropped, since each answered some 25 s before `--worker-timeout`.

**What it did,** beside the same steps with `--hold 1h`:

| | `--hold 20ms` | `--hold 1h` |
|-|-|-|
| A | 54% and 60% of the `o` requests got `timeout`, in two runs, and the relay used nearly a whole core | All got `ok` |
| B | It took 26 s, all of it the relay's CPU. 95 of the 100 workers got `error that batch took too long`, and were disconnected | It took 0.85 s, and none was dropped |
| B, with `--worker-timeout 10m` | It took 58 s. Meanwhile 21% of `o` requests timed out, at just 20 a second | Not run |
| B, with deadlines of 30,000 ms | 33,156 of the 50,000 got `timeout`, though every answer had been written with over 20 s to spare | Not run |

Smaller jobs show it too. With 20,000 questions and 40 workers, A loses 20% and B takes 8 to 10 s. With 10,000 and 20, A loses none and B takes 2.7 s, against 0.17 s.

### For the owner to decide
README.md or NOTES.md allows each of these, but they could hurt a user. Each was seen.

1. **One restart of a worker process can make good requests `failed`.** A process has four connections, as README.md suggests for working on several batches, and one of them has a lone request with 60 s left. The process closes all four, in the order that it opened them, and a new one joins 0.1 s later. The request got `failed` in five runs of five, and so did a batch of four with 16 connections. Each closing connection counts as a worker lost to that item. When the process was killed instead, all got `ok`. Should workers that are lost together count once, or should a worker have a way to say that it's leaving?
2. **A slow worker is given a half that it can't answer in time.** Two workers have been timed, at 10 ms and 1 s. Ask a to p with 800 ms, where only a is bad. The slow one is sent i to p, and those eight time out. Without that worker, all 15 good ones get `ok`. At 200 requests a second, 500 ms and 1% bad, adding it took the timeouts from none to 9%. Should a half wait for a busy worker when no free one would be in time?
3. **Sharing a question can cost a request its answer.** A worker that's known to take 1 s has just been sent x, and a 10 ms worker is free. Ask x and y with `hold 0` and 300 ms. Then y gets `ok` in 12 ms and x gets `timeout`, since its batch isn't stuck. Should x be sent again when its batch is expected to be too late?
4. **A question that hangs workers takes its whole batch with it, even when hurried.** With `--hold 20ms` and four workers, ask 15 good questions and one that hangs a worker, with 5,000 ms. All 16 are sent again together, so all are barred, and they time out while two workers stand free. README.md says that a good question may be in both batches "by chance", but here every one is. Should a stuck batch be sent again in halves?
5. **A question that crashes workers takes more than three.** In a batch of 16 it took seven of the eight workers before it got `failed`: four while it was singled out, and three alone. Its neighbors got `ok`. Any caller can ask it.
6. **One caller can get everyone else `busy`.** As README.md says, with 128 MB it takes three connections of hour-long requests for a kind that has no worker. Should each caller, or each kind, have a share?
7. **A few bad items still overload a worker.** At 1,000 requests a second, 500 ms and 1% bad, one 10 ms worker of limit 50 lost 17% to timeouts, as README.md says. At 500 a second it lost none.

The open question in NOTES.md, on sending a half of one item, is also still the owner's. Sending it is what keeps rule 2.

## 2027-01-07, a second look, at b80cc0f
Five bugs were found. The code is as it was for the review above, whose bug wasn't tried again. No caller got a wrong answer or a wrong `invalid`.

**Tried,** all through the built relay: urgent requests beside a bulk job of their own kind; a broken replica among healthy ones; bulk jobs on up to 5,000 connections that arrive, time out and leave; the same job asked twice during slow batches; 100,000 kinds; 1,000 idle workers; unread answers and the largest batches, with 64 MB to 1 GB; payloads that look like HTTP or like the protocol; silences of over 60 s; and 1.3 million random requests with faulty workers, over which memory stayed flat.

Bugs 1 and 2 share a setup. One worker of kind `k` has a limit of 1,000, and takes 10 ms plus 0.5 ms for each item. It has been timed on 1, 50, 200 and 20 questions, each lot ended with `hurry`. A bulk job then asks 20,000 different `k` questions, with deadlines of 3,600,000 ms. For 8 s, another caller asks 20 different `k` questions a second. Those are the *urgent* ones.

### Bug 1: beside a bulk job with an hour to spare, a longer deadline loses most requests
**Input.** That setup, with nothing bad, and urgent deadlines of 700 ms.

**The right answer.** Nearly all get `ok`, as they do with shorter deadlines. A full batch takes 510 ms, and the urgent ones that arrive meanwhile need about 15 ms. NOTES.md says that passed-over requests "get a batch of their own when a worker has time to spare".

**What it did.** It sent only full batches, and four in five of the urgent requests timed out unsent.

| Urgent deadline, in ms | 400 | 500 | 600 | 700 | 900 | 1,200 |
|-|-|-|-|-|-|-|
| Timeouts, of 160 | 1 to 10 | 0 | 4 | 127 to 130 | 72 | 0 |

With four such workers and 100,000 questions, 700 ms lost 31 of 160, and 400 ms lost one at most.

### Bug 2: a bulk job's search for bad items keeps urgent requests from being sent
**Input.** That setup, with every hundredth bulk question bad, and urgent deadlines of 400 ms.

**The right answer.** Nearly all get `ok`, by the same sentence of NOTES.md, and since "the earliest deadlines go first". The halves have an hour left, and the worker comes free about 30 times a second. Rule 7 only excuses a half from taking others along.

**What it did.** 145 or 146 of the 160 timed out, in three runs, nearly all unsent. With one bad in 1,000 it was 101, and with none, 1 to 10.

One request is enough to see it. Make the job 3,000 questions, with the 51st of each hundred bad, and ask a single urgent one 1.5 s later. While it waited, the worker was sent halves of 62, 250, 125, 63, 32, 16, 8 and 4, and it got `timeout`, in five runs of five. With nothing bad, it got `ok`.

### Bug 3: one broken replica makes good requests `failed`, while healthy workers stand free
**Input.**
1. Join four healthy workers of kind `k`, with a limit of 50, that take 10 ms. Let each answer a batch.
2. Add a replica whose database is down, with eight connections. As README.md tells it to, each disconnects when it's sent a batch, here after 2 ms. It joins again 0.1 s later.
3. For 10 s, ask 20 different good questions a second, with deadlines of 1,000 ms.

**The right answer.** All 200 get `ok`, as they do without that replica. The healthy workers are nearly always free, and each request has most of its second left.

**What it did.** 197, 199 and 200 got `failed`, in three runs, most or all within 20 ms. Each was tried three times on the broken replica, and never on a healthy one. With four broken connections, 35 to 38 failed. With eight that wait 1 s before they join again, 20 did. This differs from gap 1 above, where no other worker was there to take the request.

### Bug 4: with 64 MB, one slow reader gets everyone else disconnected by a panic
**Input.**
1. Start the relay with `STET_MEMORY=64M`, which README.md allows.
2. On one connection, send `ask N a 60000 N` for N from 0 to 8,999, and read nothing.
3. Join a worker of kind `a`, with a limit of 50, that answers each item at once with 4,000 bytes.
4. After 1.5 s, send `ask 1 o 100 new` on another connection.

**The right answer.** `busy 1`, as README.md gives for a relay that's short of memory. That's what comes with 128 MB and 20,000 such requests.

**What it did.** It reset the connection with no reply, and logged `Panic … "the shared state can't grow, because the process is near its memory limit"`. Every later caller got the same, and so did a new worker. A caller that was connected beforehand was cut off at its next `ask`. It's near the edge: it happened in every run of these steps, but not when other callers already had requests open.

### Bug 5: a bulk job that leaves on many connections holds everyone else up for seconds
**Input.** On each of 1,000 connections, ask 300 different `k` questions with deadlines of 600,000 ms, and no worker. Meanwhile ask a healthy 10 ms worker of kind `o` 200 questions a second, with 500 ms. Then close all 1,000.

**The right answer.** Every `o` request gets `ok` in time, as when the same 300,000 leave on 30 connections. README.md says that others are served while a job is cleared away, and wait up to 0.1 s with 300,000 open.

**What it did.** Replies to `o` took up to 1.5 s. Over 200 came after their deadline, and 13 to 16 were `timeout`, in three runs. With 1,000 requests on each connection, replies took up to 5 s.

### For the owner to decide
Each of these was seen too.

8. **Time to spare is judged as if there were one worker.** Take the setup above with four workers, and 100,000 questions with deadlines of 40 s. The job is done in 14 s, yet all 160 urgent requests of 400 ms timed out unsent. With an hour, at most one did. NOTES.md only says that full batches give way "only if" all would still be in time. Should the other workers count?
9. **Urgent requests and a bulk job with bad items can stop each other altogether.** In bug 2 with deadlines of 700 ms, each batch that takes an urgent request is filled from the job and rejected. In 8 s nobody got an `ok` or an `invalid`, urgent or not. Should an urgent request share a batch that it has no time to search?
10. **Half a line has only 60 s, whatever the other limits.** With `--worker-timeout 10m`, a worker that paused in the middle of an answer, as one with buffered output may, was closed after 60 s with no `error` line. So was a caller with half a line sent and a 100 s request open, though NOTES.md counts its silence from that deadline. Between lines, both may wait. Should the longer limits apply here too?
