// These tests run the real main on a simulated network and clock.
import runtime
import tasks
import server/scenarios { checkpoint, close, send_sigterm, wait, write_bytes, write_bytes_until }

with scenarios

const token = "0123456789abcdef"

fn with_relay(options: List<Text> = [], token_name: Str = "fleet", scenario: fn()) {
  settings: List<Text> = ["--listen", "127.0.0.1:8090", "WORKER_TOKENS={token_name}:{token}"]
  scenarios.run(main, settings: options + settings, scenario)
}

// Sends text on the named connection, which stays open, and returns what arrives within 100 ms.
fn send(connection: Str, text: Str) -> Text {
  write_bytes(connection, text, 100ms).bytes().utf8_lossy()
}

fn receive(connection: Str) -> Text { send(connection, "") }

// Connects a worker, and returns what it's sent after its greeting.
fn join(worker: Str, limit: Int, kind: Str = "users") -> Text {
  send(worker, "worker {kind} {limit} {token}\n").strip_prefix("ready\n") else panic("not ready")
}

// Makes a request for each payload, which is also its tag.
fn ask_all(caller: Str, payloads: Str, deadline_ms: Int = 60_000) {
  lines = payloads.words().map(payload => "ask {payload} users {deadline_ms} {payload}\n")
  expect send(caller, lines.join("")) == ""
}

// Connects a worker, and has it take about `time` over each of a full batch and a single item.
fn join_and_train(worker: Str, limit: Int, time: Duration) {
  ask_all("trainer", List.filled_by(limit + 1, i => "t{i}").join(" "), deadline_ms: 20_000)
  first = join(worker, limit)
  wait(time - 100ms)
  var second = send(worker, answers_to(first))
  if second.is_empty() { second = write_bytes(worker, "", 20s).bytes().utf8_lossy() }
  wait(time - 100ms)
  expect send(worker, answers_to(second)) == ""
  expect receive("trainer").count("ok ") == limit + 1
}

// The answer to each item of a batch is its payload in capitals.
fn answers_to(batch: Str) -> Text {
  batch.lines()
    .filter_map(line => {
      ["item", id, payload] = line.words().list() else return none
      "answer {id} {payload.upper_ascii()}\n"
    })
    .join("")
}

fn expect_refusal(connection: Str, text: Str, reason: Str) {
  reply = write_bytes(connection, text, 1s)
  expect reply.bytes().utf8_lossy() == "error {reason}\n"
  expect reply.is_closed()
}

test "a request that nobody answers times out at its own deadline" {
  with_relay(() => {
    expect send("ann", "ask slow users 5000 x\nask quick users 1000 y\n") == ""
    wait(700ms)
    expect receive("ann") == ""
    wait(100ms)
    expect receive("ann") == "timeout quick\n"
    wait(4s)
    expect receive("ann") == "timeout slow\n"
  })
}

test "a new deadline is kept, though the relay was sleeping until a later one" {
  with_relay(() => {
    expect send("ann", "ask slow users 5000 x\n") == ""
    expect send("bob", "ask quick users 50 y\n") == "timeout quick\n"
  })
}

test "a tag can be used again after its reply, and not before" {
  with_relay(() => {
    expect send("ann", "ask a users 10 x\n") == "timeout a\n"
    expect send("ann", "ask a users 5000 x\n") == ""
    expect send("bob", "ask a users 5000 x\n") == ""
    expect_refusal("ann", "ask a users 5000 y\n", "that tag is in use")
  })
}

test "a canceled request gets one reply, and nobody else's is touched" {
  with_relay(() => {
    expect send("ann", "ask a users 1000 x\n") == ""
    expect send("bob", "ask a users 1000 x\ncancel a\ncancel a\ncancel b\n") == "canceled a\n"
    wait(1s)
    expect receive("ann") == "timeout a\n"
    expect receive("bob") == ""
  })
}

test "a caller that leaves withdraws its own requests, and nobody else's" {
  with_relay(() => {
    ask_all("ann", "own shared")
    ask_all("bob", "shared")
    if each("closes", "is refused") == "closes" {
      close("ann")
    } else {
      expect_refusal("ann", "hello\n", "that line isn't a command")
    }

    expect receive("bob") == ""
    expect join("worker", 50) == "batch 1 1\nitem 2 shared\n"
  })
}

test "a caller that closes just its sending side has left, and gets no reply" {
  with_relay(() => {
    socket = net.connect("127.0.0.1", 8090)
    expect Net.write(socket, "ask a k 5000 x\n") is :sent
    wait(each(0s, 100ms))
    Net.shutdown(socket)
    var received = List<u8>()
    expect tasks.limit_waits(1s, () => Net.read(socket, edit received, 100)) is :closed
    expect received.is_empty()
    expect join("worker", 50, kind: "k") == ""
  })
}

test "a caller that leaves with many requests has them all withdrawn" {
  with_relay(() => {
    ask_all("ann", List.filled_by(200, i => "p{i}").join(" "))
    ask_all("bob", "p199")
    close("ann")
    expect receive("bob") == ""
    expect join("worker", 50) == "batch 1 1\nitem 200 p199\n"
  })
}

test "a caller that leaves while memory is short has its requests withdrawn" {
  with_relay(() => {
    ask_all("ann", "own shared")
    ask_all("bob", "shared")
    runtime.simulate_memory_shortage(true)
    close("ann")
    expect receive("bob") == ""
    runtime.simulate_memory_shortage(false)
    expect join("worker", 50) == "batch 1 1\nitem 2 shared\n"
  })
}

test "a newcomer is told that the relay is full, if there's no memory for its connection" {
  with_relay(() => {
    ask_all("ann", "a")
    runtime.simulate_memory_shortage(true)
    expect_refusal(
      "bob",
      each("ask b users 5000 b\n", "worker users 1 {token}\n"),
      "the relay is full",
    )
    runtime.simulate_memory_shortage(false)
    expect join("worker", 50) == "batch 1 1\nitem 1 a\n"
  })
}

test "newcomers that come together are each told that the relay is full, even if they're silent" {
  with_relay(() => {
    ask_all("ann", "a")
    runtime.simulate_memory_shortage(true)
    _ = tasks.map_index(20, _ => {
      socket = net.connect("127.0.0.1", 8090)
      expect tasks.limit_waits(1s, () => socket.next())?.utf8_lossy() == "error the relay is full\n"
      expect tasks.limit_waits(1s, () => socket.next()) is none
    })

    runtime.simulate_memory_shortage(false)
    expect join("worker", 50) == "batch 1 1\nitem 1 a\n"
  })
}

test "the longest line is read wherever it's split, and a longer one is refused" {
  with_relay(() => {
    size = each(4_096, 4_097)
    line = "ask a users 1 ".pad_end(size, 'x') + each("\n", "\r\n")
    split = each(1, 2_000, 4_095, 4_096, line.size - 1)
    replies = write_bytes("ann", line[..split], 100ms).bytes()
    reply = if replies.is_empty() { send("ann", line[split..]) } else { replies.utf8_lossy() }
    expect reply == if size == 4_096 { "timeout a\n" } else { "error that line is too long\n" }
  })
}

test "a caller gets its replies while it's partway through a line" {
  with_relay(() => {
    expect send("ann", "ask a users 1000 x\nask b us") == ""
    wait(1s)
    expect send("ann", "ers 5000") == "timeout a\n"
    expect send("ann", " y\nstats users\n") == "stats 0\n"
    expect join("worker", 50) == "batch 1 1\nitem 2 y\n"
  })
}

test "silence and half a line each have 60 s from the last input, whatever is sent meanwhile" {
  with_relay(() => {
    opening = each("", "sta", "ask a k 50000 x\nask b k 600000 y\nsta", "worker k 1 {token}\nans")
    _ = send("ann", opening)
    if not opening.is_empty() {
      wait(40s)
      expect send("ann", "w") == ""
    }

    wait(58s)
    expect not write_bytes("ann", "", 100ms).is_closed()
    wait(3s)
    reply = write_bytes("ann", "", 100ms)
    expect reply.is_closed() and reply.bytes().is_empty()
  })
}

test "a bad line closes the connection" {
  with_relay(() => {
    expect_refusal("ann", "hello\nask a users 1 x\n", "that line isn't a command")
    expect_refusal("bob", "ask a users 1 {"x".repeat(4_083)}\n", "that line is too long")
    expect send("cy", "ask a users 1 {"x".repeat(4_082)}\n") == "timeout a\n"
  })
}

test "a caller is only idle once its last deadline has passed" {
  with_relay(() => {
    expect send("ann", "ask a users 120000 x\n") == ""
    if each(false, true) { expect send("ann", "ask b users 10 y\n") == "timeout b\n" }
    wait(150s)
    reply = write_bytes("ann", "", 1s)
    expect reply.bytes() == "timeout a\n" and not reply.is_closed()
    wait(30s)
    expect write_bytes("ann", "", 1s).is_closed()
  })
}

test "a shutdown tells callers, and doesn't wait for their deadlines" {
  with_relay(() => {
    expect send("ann", "ask a users 60000 x\n") == ""
    since = checkpoint()
    send_sigterm()
    expect since.exit_codes() == [0]
    expect checkpoint().at - since.at < 3000
    expect receive("ann") == "error the relay is shutting down\n"
  })
}

test "a shutdown also tells workers, whether they're busy or free" {
  with_relay(() => {
    expect send("ann", "ask a k 60000 x\n") == ""
    expect join("busy", 50, kind: "k") == "batch 1 1\nitem 1 x\n"
    expect join("free", 50, kind: "k") == ""
    since = checkpoint()
    send_sigterm()
    expect since.exit_codes() == [0]
    for name in ["ann", "busy", "free"] { expect_refusal(name, "", "the relay is shutting down") }
  })
}

test "the relay exits with 2 and names a bad option, and with 1 if its port is in use" {
  with_relay(() => {
    refused = scenarios.run_command("--listen 127.0.0.1:8091 --worker-timeout 0s")
    expect refused.exit_code == 2 and refused.stderr.contains("--worker-timeout")
    expect scenarios.run_command("--listen 127.0.0.1:8090").exit_code == 1
  })
}

test "without WORKER_TOKENS the relay exits with 2, and names it" {
  scenarios.run(main, autostart: false, () => {
    refused = scenarios.run_command("--listen 127.0.0.1:8090")
    expect refused.exit_code == 2 and refused.stderr.contains("WORKER_TOKENS")
  })
}

test "requests of a worker's kind go to it in a batch, and each answer goes to those who asked" {
  with_relay(() => {
    _ = send("ann", "ask a users 5000 x\nask b users 5000 y\nask c teams 5000 x\n")
    _ = send("bob", "ask a users 5000 y\n")
    expect join("worker", 50) == "batch 1 2\nitem 1 x\nitem 2 y\n"
    expect send("worker", "answer 2 is y\nanswer 1 is x\n") == ""
    expect receive("ann") == "ok b is y\nok a is x\n"
    expect receive("bob") == "ok a is y\n"
  })
}

test "the 251st of identical requests is an item of its own" {
  with_relay(() => {
    expect send("ann", List.filled_by(251, i => "ask t{i} k 60000 x\n").join("")) == ""
    expect join("worker", 50, kind: "k") == "batch 1 2\nitem 1 x\nitem 2 x\n"
    expect send("worker", "answer 2 second\n") == ""
    expect receive("ann") == "ok t250 second\n"
    expect send("worker", "answer 1 first\n") == ""
    replies = receive("ann").lines().map(line => copy line)
    expect replies.sorted() == List.filled_by(250, i => "ok t{i} first").sorted()
  })
}

test "a payload, an answer or a reason may be left out, and is passed on as empty" {
  with_relay(() => {
    expect send("ann", "ask a k 5000\nask b k 5000 y\n") == ""
    expect join("worker", 1, kind: "k") == "batch 1 1\nitem 1 \n"
    expect send("worker", "answer 1\n") == "batch 2 1\nitem 2 y\n"
    expect send("worker", "reject 2\n") == ""
    expect receive("ann") == "ok a \ninvalid b \n"
  })
}

test "lines may end in CR LF, and the relay's own end in LF alone" {
  with_relay(() => {
    expect send("ann", "ask a k 5000 x\r\n") == ""
    expect send("worker", "worker k 50 {token}\r\n") == "ready\nbatch 1 1\nitem 1 x\n"
    expect send("worker", "answer 1 X\r\n") == ""
    expect receive("ann") == "ok a X\n"
  })
}

test "each worker gets no more than its limit, with the earliest deadlines first" {
  with_relay(() => {
    _ = send(
      "ann",
      "ask a users 9000 a\nask b users 8000 b\nask c users 7000 c\nask d users 6000 d\n",
    )
    expect join("small", 1) == "batch 1 1\nitem 4 d\n"
    expect join("large", 2) == "batch 1 2\nitem 3 c\nitem 2 b\n"
    expect send("small", "answer 4 D\n") == "batch 2 1\nitem 1 a\n"
  })
}

test "a shared request outlasts whoever asked first, even while a worker has it" {
  with_relay(() => {
    _ = send("ann", "ask a users 2000 x\n")
    expect join("worker", 50) == "batch 1 1\nitem 1 x\n"
    _ = send("bob", "ask b users 9000 x\n")
    match each("cancels", "leaves", "times out") {
      "cancels" => expect send("ann", "cancel a\n") == "canceled a\n"
      "leaves" => close("ann")
      else => wait(2s)
    }

    expect send("worker", "answer 1 X\n") == ""
    expect receive("bob") == "ok b X\n"
  })
}

test "the answer to a canceled request doesn't go to the next one with its tag" {
  with_relay(() => {
    _ = send("ann", "ask a users 5000 x\n")
    expect join("worker", 1) == "batch 1 1\nitem 1 x\n"
    expect send("ann", "cancel a\nask a users 5000 y\n") == "canceled a\n"
    expect send("worker", "answer 1 X\n") == "batch 2 1\nitem 2 y\n"
    _ = send("worker", "answer 2 Y\n")
    expect receive("ann") == "ok a Y\n"
  })
}

test "a worker can't answer an item that it wasn't given, and its own goes to another" {
  with_relay(() => {
    _ = send("ann", "ask a users 5000 x\nask b users 5000 y\n")
    expect join("confused", 1) == "batch 1 1\nitem 1 x\n"
    expect_refusal("confused", "answer 2 X\n", "that item isn't waiting for your answer")
    expect receive("ann") == ""
    expect join("sound", 1) == "batch 1 1\nitem 1 x\n"
  })
}

test "a worker's garbled line reaches no caller, and its item goes to another" {
  with_relay(() => {
    _ = send("ann", "ask a users 5000 x\n")
    _ = join("garbled", 1)
    line = each("answer one X", "ok 1 X", "answer 1 X\rok b forged", "reject 1 no\rok b forged")
    expect_refusal("garbled", "{line}\n", "that line isn't a command")
    expect receive("ann") == ""
    expect join("sound", 1) == "batch 1 1\nitem 1 x\n"
  })
}

test "a payload can't forge an item for a worker that knows Unicode's line ends" {
  with_relay(() => {
    ask_all("ann", "mine")
    line_end = each("\u{85}", "\u{2028}", "\u{2029}")
    forgery = "ask a users 5000 x{line_end}item 1 forged\n"
    expect_refusal("mallory", forgery, "that line isn't a command")
    expect join("worker", 50) == "batch 1 1\nitem 1 mine\n"
  })
}

test "only a worker with a token sees requests or answers them" {
  with_relay(() => {
    _ = send("ann", "ask a users 5000 x\n")
    expect_refusal("eve", "worker users 50 guess\n", "that token isn't valid")
    expect_refusal("mallory", "answer 1 X\n", "that line isn't a command")
  })
}

test "a rejected batch is halved until the bad item stands alone, and newcomers stay out of it" {
  with_relay(() => {
    ask_all("ann", "a b bad d")
    expect join("worker", 4) == "batch 1 4\nitem 1 a\nitem 2 b\nitem 3 bad\nitem 4 d\n"
    ask_all("bob", "bad e")
    expect send("worker", "reject 1 no\n") == "batch 2 2\nitem 1 a\nitem 2 b\n"
    expect send("worker", "answer 1 A\nanswer 2 B\n") == "batch 3 1\nitem 3 bad\n"
    expect send("worker", "reject 3 no such user\n") == "batch 4 1\nitem 4 d\n"
    _ = send("worker", "answer 4 D\n")
    expect receive("ann") == "ok a A\nok b B\ninvalid bad no such user\nok d D\n"
    expect receive("bob") == "invalid bad no such user\n"
  })
}

test "the last item left of a rejected batch is tried alone before it's blamed" {
  with_relay(() => {
    ask_all("ann", "bad")
    ask_all("bob", "good")
    expect join("worker", 2) == "batch 1 2\nitem 1 bad\nitem 2 good\n"
    _ = if each(true, false) { send("ann", "cancel bad\n") } else { send("worker", "answer 1 ?\n") }
    expect send("worker", "reject 1 no\n") == "batch 2 1\nitem 2 good\n"
    expect receive("bob") == ""
  })
}

test "a good item isn't blamed when the bad one beside it is answered on its second try" {
  with_relay(() => {
    ask_all("ann", "new")
    ask_all("bob", "good")
    expect join("worker", 2) == "batch 1 2\nitem 1 new\nitem 2 good\n"
    expect send("worker", "reject 1 new isn't a user yet\n") == "batch 2 1\nitem 1 new\n"
    expect send("worker", "answer 1 N\n") == "batch 3 1\nitem 2 good\n"
    expect send("worker", "answer 2 G\n") == ""
    expect receive("bob") == "ok good G\n"
  })
}

const letters = "a b c d e f g h i j k l m n o p"

// Asks the questions a to p, and returns the first batch of a worker that can take them all.
fn start_search() -> Text {
  ask_all("ann", letters, deadline_ms: 5_000)
  join("worker", 16)
}

// The payloads of a batch, run together.
fn payloads_of(batch: Str) -> Text {
  batch.lines()[1..].map(line => copy (line.words().last() else never)).join("")
}

// Plays a worker that rejects any batch with one of the bad letters, from this batch until it's
// sent no more. Returns the payloads of each.
fn search(worker: Str, take batch: Text, bad: Str) -> List<Text> {
  var sent = List<Text>()
  while batch.words().get(1) is some(number) {
    payloads = payloads_of(batch)
    sent.push(payloads)
    is_bad = bad.words().any(letter => payloads.contains(letter))
    batch = send(worker, if is_bad { "reject {number} no\n" } else { answers_to(batch) })
  }

  sent
}

fn expect_search_replies(bad: Str) {
  expected = letters.words().map(tag => {
    if bad.contains(tag) { "invalid {tag} no" } else { "ok {tag} {tag.upper_ascii()}" }
  })

  expect receive("ann").lines().map(line => copy line).sorted() == expected.sorted()
}

test "a half of several items isn't sent once the other half has been answered in full" {
  (bad, sent) = each(
    ("o", "abcdefghijklmnop abcdefgh ijkl mn o p"),
    ("p", "abcdefghijklmnop abcdefgh ijkl mn o p"),
    ("a", "abcdefghijklmnop abcdefgh abcd ab a b cd efgh ijklmnop"),
    ("c m", "abcdefghijklmnop abcdefgh abcd ab c d efgh ijklmnop ijkl mn m n op"),
  )

  with_relay(() => {
    expect search("worker", start_search(), bad).join(" ") == sent
    expect_search_replies(bad)
  })
}

test "what's answered before a rejection stays answered, and the search is among the rest" {
  with_relay(() => {
    answers = answers_to(start_search()).lines()[..8].join("\n")
    batch = send("worker", "{answers}\nreject 1 no\n")
    expect search("worker", batch, "o") == ["ijkl", "mn", "o", "p"]
    expect_search_replies("o")
  })
}

test "both halves are sent if a batch's worker disconnects, hangs or breaks the protocol" {
  with_relay(options: ["--worker-timeout", "1s"], () => {
    expect payloads_of(start_search()) == "abcdefghijklmnop"
    match each("disconnects", "hangs", "breaks") {
      "disconnects" => close("worker")
      "hangs" => wait(1s)
      else => expect_refusal("worker", "oops\n", "that line isn't a command")
    }

    expect receive("ann") == ""
    expect search("rejoined", join("rejoined", 16), "") == ["abcdefgh", "ijklmnop"]
    expect_search_replies("")
  })
}

test "no half waits to see how the other does" {
  with_relay(() => {
    _ = start_search()
    expect join("second", 16) == ""
    first_half = send("worker", "reject 1 no\n")
    second_half = receive("second")
    expect search("worker", first_half, "o") == ["abcdefgh"]
    expect search("second", second_half, "o").first() == "ijklmnop"
    _ = search("worker", receive("worker"), "o")
    _ = search("second", receive("second"), "o")
    expect_search_replies("o")
  })
}

test "a repeated rejection isn't held against the next batch" {
  with_relay(() => {
    ask_all("ann", "good bad")
    _ = join("worker", 2)
    expect send("worker", "reject 1 no\n") == "batch 2 1\nitem 1 good\n"
    expect_refusal("worker", "reject 1 no\n", "that batch isn't waiting for your answer")
    expect receive("ann") == ""
  })
}

test "a half is cut down for a worker with a lower limit" {
  with_relay(() => {
    ask_all("ann", "a b c d")
    _ = join("large", 4)
    expect join("small", 1) == ""
    expect send("large", "reject 1 no\n") == "batch 2 2\nitem 1 a\nitem 2 b\n"
    expect receive("small") == "batch 1 1\nitem 3 c\n"
    expect send("small", "answer 3 C\n") == "batch 2 1\nitem 4 d\n"
  })
}

test "an item that crashes workers is singled out, and fails without being called invalid" {
  with_relay(() => {
    ask_all("ann", "poison good")
    expect join("worker", 2) == "batch 1 2\nitem 1 poison\nitem 2 good\n"
    for _ in 0..3 {
      close("worker")
      expect receive("ann") == ""
      expect join("worker", 2) == "batch 1 1\nitem 1 poison\n"
    }

    close("worker")
    expect receive("ann") == "failed poison\n"
    expect join("worker", 2) == "batch 1 1\nitem 2 good\n"
  })
}

test "a worker that hangs is dropped, and what it hadn't answered goes to another" {
  with_relay(() => {
    ask_all("ann", "a b")
    _ = join("stuck", 2)
    _ = send("stuck", "answer 1 A\n")
    expect join("spare", 2) == ""
    wait(29s)
    expect receive("spare") == ""
    wait(1s)
    expect receive("spare") == "batch 1 1\nitem 2 b\n"
    expect_refusal("stuck", "", "that batch took too long")
    _ = send("spare", "answer 2 B\n")
    expect receive("ann") == "ok a A\nok b B\n"

    // A worker with nothing to do may stay silent.
    wait(5m)
    expect not write_bytes("spare", "", 100ms).is_closed()
  })
}

test "a question goes to a second worker once a new worker has had it for a second" {
  with_relay(() => {
    ask_all("ann", "a")
    expect join("stuck", 2) == "batch 1 1\nitem 1 a\n"
    expect join("spare", 2) == ""
    wait(500ms)
    ask_all("bob", "a")
    expect receive("spare") == ""
    wait(200ms)
    ask_all("cy", "a")
    expect receive("spare") == "batch 1 1\nitem 1 a\n"

    // Either may answer first, and the other's answer is no error.
    for worker in each(["stuck", "spare"], ["spare", "stuck"]) {
      expect send(worker, "answer 1 A\n") == ""
    }

    for caller in ["ann", "bob", "cy"] { expect receive(caller) == "ok a A\n" }
  })
}

test "a hurried question goes to a second worker without being asked again" {
  with_relay(() => {
    expect send("ann", "hold 20\nask a users 5000 a\n") == ""
    expect join("stuck", 2) == "batch 1 1\nitem 1 a\n"
    expect join("spare", 2) == ""
    wait(1s)
    expect receive("spare") == "batch 1 1\nitem 1 a\n"
    expect send("spare", "answer 1 A\n") == ""
    expect receive("ann") == "ok a A\n"
  })
}

test "stats show what the relay has learned about each worker" {
  with_relay(() => {
    expect send("ann", "stats users\n") == "stats 0\n"
    ask_all("ann", "a b c", deadline_ms: 8_000)
    _ = join("worker", 2)
    wait(3s)
    _ = send("worker", "answer 1 A\nanswer 2 B\n")
    wait(2s)
    _ = send("worker", "answer 3 C\n")

    // With the pause that ends each step, and the simulated network, they took 3105 and 2104 ms.
    expect send("bob", "stats users\n")
      == "stats 1\nworker fleet limit=2 batches=2 items=3 fixed_us=1103000 per_item_us=1001000\n"
  })
}

test "stats list the workers of one kind that are still there, in the order that they joined" {
  with_relay(token_name: "w", () => {
    for limit in [5, 7, 9] { expect join("worker{limit}", limit, kind: "k") == "" }
    expect join("other", 3) == ""
    close("worker7")
    expect receive("ann") == ""
    unused = "batches=0 items=0 fixed_us=0 per_item_us=0"
    expect send("ann", "stats k\n")
      == "stats 2\nworker w limit=5 {unused}\nworker w limit=9 {unused}\n"
  })
}

test "a free worker waits for more, until the earliest deadline is in danger" {
  with_relay(() => {
    join_and_train("worker", 4, 200ms)
    ask_all("ann", "a")
    wait(10s)
    ask_all("bob", "b", deadline_ms: 3_000)

    // A batch of three and the search for a bad item in it would take five times 200 ms.
    wait(1_550ms)
    expect receive("worker") == ""
    expect receive("worker") == "batch 3 2\nitem 7 b\nitem 6 a\n"
  })
}

test "a hold limit applies to what's asked after it, on its own connection" {
  with_relay(() => {
    join_and_train("worker", 4, 200ms)
    expect send("bob", "hold 0\n") == ""
    ask_all("ann", "a")
    expect send("ann", "hold 1000\nask b users 60000 b\nhold 0\n") == ""
    wait(700ms)
    expect receive("worker") == ""
    wait(50ms)
    expect receive("worker") == "batch 3 2\nitem 6 a\nitem 7 b\n"
  })
}

test "--hold sets the limit that a connection starts with, and hold replaces it" {
  with_relay(options: ["--hold", "1s"], () => {
    join_and_train("worker", 4, 200ms)
    (line, limit) = each(("", 1s), ("hold 500\n", 500ms), ("hold 3000\n", 3s))
    expect send("ann", "{line}ask a users 60000 a\n") == ""
    wait(limit - 300ms)
    expect receive("worker") == ""
    wait(50ms)
    expect receive("worker") == "batch 3 1\nitem 6 a\n"
  })
}

test "--hold is from nothing to an hour" {
  with_relay(options: ["--hold", each("0s", "1h")], () => {
    expect send("ann", "stats users\n") == "stats 0\n"
    time = each("2h", "3600001ms", "-1s", "soon")
    refused = scenarios.run_command("--listen 127.0.0.1:8091 --hold={time}")
    expect refused.exit_code == 2 and refused.stderr.contains("--hold")
  })
}

test "hurry sends all that's held, but only for a request that its caller has open" {
  with_relay(() => {
    join_and_train("worker", 4, 200ms)
    ask_all("ann", "a b c")
    expect send("ann", "hurry d\n") == "" and send("bob", "hurry a\n") == ""
    wait(500ms)
    expect receive("worker") == ""
    expect send("ann", "hurry c\n") == ""
    expect receive("worker") == "batch 3 3\nitem 6 a\nitem 7 b\nitem 8 c\n"
  })
}

test "a malformed hold or hurry, or either from a worker, is a bad line" {
  with_relay(() => {
    line = each("hold -1", "hold 3600001", "hold", "hurry", "hurry a b")
    expect_refusal("ann", "{line}\n", "that line isn't a command")
    expect join("worker", 1) == ""
    expect_refusal("worker", each("hold 20\n", "hurry a\n"), "that line isn't a command")
  })
}

test "a batch leaves as soon as it's full, and identical requests don't fill it" {
  with_relay(() => {
    join_and_train("worker", 2, 200ms)
    for caller in ["ann", "bob", "cy"] { ask_all(caller, "a") }
    expect receive("worker") == ""
    ask_all("ann", "b")
    expect receive("worker") == "batch 3 2\nitem 4 a\nitem 5 b\n"
  })
}

test "a shared request is as urgent as the most urgent caller who still wants it" {
  with_relay(() => {
    join_and_train("worker", 4, 200ms)
    ask_all("ann", "a")
    ask_all("bob", "a", deadline_ms: 2_000)
    cancels = each(false, true)
    if cancels { _ = send("bob", "cancel a\n") }
    wait(1_500ms)
    expect receive("worker") == if cancels { "" } else { "batch 3 1\nitem 6 a\n" }
  })
}

test "an overloaded worker serves those who can still be served, and then tries the rest" {
  with_relay(() => {
    join_and_train("worker", 2, 1s)
    ask_all("ann", "a b")
    first = receive("worker")
    ask_all("bob", "c shared", deadline_ms: 700)
    ask_all("cy", "shared d", deadline_ms: 5_000)
    ask_all("ann", "e f")
    expect send("worker", answers_to(first)) == "batch 4 2\nitem 7 shared\nitem 8 d\n"
    expect send("worker", "answer 7 S\nanswer 8 D\n") == "batch 5 2\nitem 9 e\nitem 10 f\n"
    expect send("worker", "answer 9 E\nanswer 10 F\n") == "batch 6 1\nitem 6 c\n"
    _ = send("worker", "answer 6 C\n")
    expect receive("bob") == "ok shared S\nok c C\n"
  })
}

test "a request that looks hopeless is tried at once, even if it's shared with a patient one" {
  with_relay(() => {
    join_and_train("worker", 4, 1s)
    ask_all("ann", "patient shared")
    ask_all("bob", "shared", deadline_ms: 900)
    expect receive("worker") == "batch 3 1\nitem 7 shared\n"
  })
}

test "a worker that's too slow leaves a request to a quicker one, unless that one is overdue" {
  with_relay(() => {
    join_and_train("slow", 1, 5s)
    ask_all("ann", "a")
    slow_batch = receive("slow")
    join_and_train("quick", 1, 1s)
    _ = send("slow", answers_to(slow_batch))
    _ = receive("ann")

    ask_all("ann", "b")
    quick_batch = receive("quick")
    ask_all("ann", "urgent", deadline_ms: 3_000)
    expect receive("slow") == ""
    if each("on time", "overdue") == "on time" {
      expect send("quick", answers_to(quick_batch)) == "batch 4 1\nitem 7 urgent\n"
    } else {
      wait(1s)
      expect receive("slow") == "batch 4 1\nitem 7 urgent\n"
    }
  })
}

// Plays a worker that rejects any batch with the payload `bad`, until it's had nothing to do for 3
// s.
fn work_until_quiet(worker: Str, limit: Int) {
  var batch = join(worker, limit)
  loop {
    if batch.is_empty() { batch = write_bytes(worker, "", 3s).bytes().utf8_lossy() }
    ["batch", number, size, ..] = batch.words().list() else return
    expect size.to_int() is some(n) and n <= limit and batch.lines().size == n + 1
    reply = if batch.contains(" bad\n") { "reject {number} no\n" } else { answers_to(batch) }
    batch = send(worker, reply)
  }
}

// Asks for its own payload, one that everyone shares and a bad one, and returns the sorted replies.
fn call(index: Int, is_hurried: Bool) -> List<Text> {
  asks = "ask a users 3000 own{index}\nask b users 3000 shared\nask c users 3000 bad\n"
  var text = if index == 0 { "ask d users 3000 shared\ncancel d\n" + asks } else { asks }
  if is_hurried { text = "hold {index * 20}\n{text}hurry b\n" }
  reply = write_bytes_until("caller{index}", text, 5s, reply => {
    reply.bytes().utf8_lossy().count("\n") == text.count("ask ")
  })

  reply.bytes().utf8_lossy().lines().map(line => copy line).sorted()
}

test "callers and workers that act at once each get just what's theirs" {
  is_hurried = each(false, true)
  with_relay(() => {
    (replies, _) = simulate(
      only: [],
      () => tasks.all(
        () => tasks.map_index(3, i => call(i, is_hurried)),
        () => tasks.map_index(2, i => work_until_quiet("worker{i}", 2 + i)),
      ),
    )

    for index, lines in replies {
      // The cancel may lose its race with the answer.
      others = lines.filter(line => line != "canceled d" and line != "ok d SHARED")
      expect others == ["invalid c no", "ok a OWN{index}", "ok b SHARED"]
      expect lines.size - others.size == Int(index == 0)
    }
  })
}

test "a caller that stops reading delays nobody else" {
  with_relay(() => {
    ask_all("deaf", List.filled_by(100, i => "p{i}").join(" "))
    batch = join("worker", 100)
    _ = send("worker", answers_to(batch).replace("\n", "{"x".repeat(4_000)}\n"))
    ask_all("ann", "a", deadline_ms: 500)
    _ = send("worker", answers_to(write_bytes("worker", "", 1s).bytes().utf8_lossy()))
    expect receive("ann") == "ok a A\n"
  })
}

test "a caller that stops reading still gets all its replies, unless it waits over a minute" {
  with_relay(() => {
    tags = List.filled_by(100, i => "p{i}")
    ask_all("deaf", tags.join(" "), deadline_ms: 600_000)
    padding = "x".repeat(4_000)
    _ = send("worker", answers_to(join("worker", 100)).replace("\n", "{padding}\n"))
    is_in_time = each(true, false)
    wait(if is_in_time { 58s } else { 62s })
    reply = write_bytes("deaf", "", 1s)
    replies = tags.map(tag => "ok {tag} {tag.upper_ascii()}{padding}\n").join("")
    expect (reply.bytes() == replies) == is_in_time and reply.is_closed() == not is_in_time
  })
}
