# Reviews

## 2027-01-07, at 5b00c73
One bug was found. No caller got a wrong answer, a wrong `invalid`, two replies or none, and no batch was over its limit.

**Tried,** all through the built relay: the search for bad items, with six choices of them among a to p; odd and oversized lines, numbers and options; a wrong token; an answer cut short by a disconnect; 120 runs of random traffic, with callers that share, cancel, hurry and leave, and workers that reject, stall, crash and hang; steady loads and overload, on like and unlike workers; floods of lines that need no work; low memory; a shutdown while busy; a worker's restart; and a stall of every worker of a kind.

### Bug: while many questions are barred, other kinds time out, and recovery takes a minute
**Input.** One kind's database stalls during a bulk job that has a hold limit.
1. Start the relay with `--hold 20ms`.
2. On five connections, ask 50,000 different questions of kind `k`, with deadlines of 600,000 ms.
3. Join 100 workers of kind `k`, with a limit of 1,000. They read their batches, and don't answer yet.
4. Wait 5 s. Each question has now gone to two workers, as README.md says it will.

Then do either of these:
- **A.** Join one healthy worker of kind `o`, with a limit of 50, that takes 10 ms. For 5 s, ask it 2,000 different questions a second, with deadlines of 500 ms.
- **B.** End the stall: every `k` worker answers its whole batch at once, and each later one in 10 ms.

**The right answer.** In A, every `o` request gets `ok`. Its worker has time to spare, and rule 11 says that mine are still served however many of another kind become hurried together. In B, all 50,000 are answered in a second or two, and no worker is dropped, since each answered some 25 s before `--worker-timeout`.

**What it did,** beside the same steps with `--hold 1h`:

| | `--hold 20ms` | `--hold 1h` |
|-|-|-|
| A | 54% and 60% of the `o` requests got `timeout`, in two runs, and the relay used nearly a whole core | All got `ok` |
| B | It took 26 s, all of it the relay's CPU. 95 of the 100 workers got `error that batch took too long`, and were disconnected | It took 0.85 s, and none was dropped |
| B, with `--worker-timeout 10m` | It took 58 s. Meanwhile 21% of `o` requests timed out, at just 20 a second | Not run |
| B, with deadlines of 30,000 ms | 33,156 of the 50,000 got `timeout`, though every answer had been written with over 20 s to spare | Not run |

Smaller jobs show it too. With 20,000 questions and 40 workers, A loses 20% and B takes 8 to 10 s. With 10,000 and 20, A loses none and B takes 2.7 s, against 0.17 s.

### For the owner to decide
README.md or NOTES.md allows each of these, but they could hurt a user. Each was seen.

1. **One restart of a worker process can make good requests `failed`.** A process has four connections, as README.md suggests for working on several batches, and one of them has a lone request with 60 s left. The process closes all four, in the order that it opened them, and a new one joins 0.1 s later. The request got `failed` in five runs of five, and so did a batch of four with 16 connections. Each closing connection counts as a worker lost to that item. When the process was killed instead, all got `ok`. Should workers that are lost together count once, or should a worker have a way to say that it's leaving?
2. **A slow worker is given a half that it can't answer in time.** Two workers have been timed, at 10 ms and 1 s. Ask a to p with 800 ms, where only a is bad. The slow one is sent i to p, and those eight time out. Without that worker, all 15 good ones get `ok`. At 200 requests a second, 500 ms and 1% bad, adding it took the timeouts from none to 9%. Should a half wait for a busy worker when no free one would be in time?
3. **Sharing a question can cost a request its answer.** A worker that's known to take 1 s has just been sent x, and a 10 ms worker is free. Ask x and y with `hold 0` and 300 ms. Then y gets `ok` in 12 ms and x gets `timeout`, since its batch isn't stuck. Should x be sent again when its batch is expected to be too late?
4. **A question that hangs workers takes its whole batch with it, even when hurried.** With `--hold 20ms` and four workers, ask 15 good questions and one that hangs a worker, with 5,000 ms. All 16 are sent again together, so all are barred, and they time out while two workers stand free. README.md says that a good question may be in both batches "by chance", but here every one is. Should a stuck batch be sent again in halves?
5. **A question that crashes workers takes more than three.** In a batch of 16 it took seven of the eight workers before it got `failed`: four while it was singled out, and three alone. Its neighbors got `ok`. Any caller can ask it.
6. **One caller can get everyone else `busy`.** As README.md says, with 128 MB it takes three connections of hour-long requests for a kind that has no worker. Should each caller, or each kind, have a share?
7. **A few bad items still overload a worker.** At 1,000 requests a second, 500 ms and 1% bad, one 10 ms worker of limit 50 lost 17% to timeouts, as README.md says. At 500 a second it lost none.

The open question in NOTES.md, on sending a half of one item, is also still the owner's. Sending it is what keeps rule 2.
