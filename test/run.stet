// Runs the built relay over real sockets, with many callers and with the largest sizes.
import exec
import net
import settings
import streams
import tasks

const token = "0123456789abcdef"

type Peer { socket: net.Conn, lines: streams.LineReader }

fn connect(port: net.Port) -> Peer {
  Peer { socket: net.connect("127.0.0.1", port), lines: streams.LineReader.new(8_192) }
}

fn Peer.read(edit self) -> Text {
  if not @socket.next_line(edit @lines) { panic("the relay closed a connection") }
  @lines.line().utf8_lossy()
}

// Answers each item with its payload as soon as it's read, and rejects a batch that has a bad one.
fn work(port: net.Port, kind: Str, limit: Int, item_count: Int) -> Int {
  var relay = connect(port), settled = 0, largest = 0
  relay.socket.add("worker {kind} {limit} {token}\n")
  if relay.read() != "ready" { panic("the worker wasn't accepted") }
  while settled < item_count {
    header = relay.read()
    ["batch", number, size_text] = header.words().list() else panic("not a batch")
    size = size_text.to_int() else panic("not a size")
    if size > limit { panic("a batch is over the limit") }
    largest = max(largest, size)

    var is_rejected = false
    for _ in 0..size {
      item = relay.read()
      is_rejected = is_rejected or item.contains(" bad")
      if is_rejected { continue }
      relay.socket.add("answer {item.trim_prefix("item ")}\n")
      settled += 1
    }

    if is_rejected { relay.socket.add("reject {number} no\n") }
    if is_rejected and size == 1 { settled += 1 }
  }

  largest
}

fn send_requests(port: net.Port, kind: Str, payloads: [Text]) -> Peer {
  var relay = connect(port), text = ""
  for tag, payload in payloads { text.add("ask {tag} {kind} 60000 {payload}\n") }
  relay.socket.add(text)
  relay
}

// Returns once the relay has taken all of the requests. They have no worker yet, so none is
// answered.
fn ask(port: net.Port, kind: Str, payloads: [Text]) -> Peer {
  var relay = send_requests(port, kind, payloads)
  relay.socket.add("stats {kind}\n")
  if relay.read() != "stats 0" { panic("a request was refused") }
  relay
}

fn check_replies(edit relay: Peer, payloads: [Text]) {
  var expected = Set<Text>()
  for tag, payload in payloads {
    expected.add(if payload.starts_with("bad") { "invalid {tag} no" } else { "ok {tag} {payload}" })
  }

  for _ in payloads {
    if not expected.swap_remove(relay.read()) { panic("a caller got a wrong reply") }
  }
}

// Each caller makes the requests that `payloads` gives it, and then one worker serves them all.
fn run(port: net.Port, kind: Str, limit: Int, payloads: [List<Text>]) {
  var counts = Map<Text, Int>()
  for payload in payloads.flat_map(list => list) { counts.increment(payload) }
  lookup_count = counts.values().sum(count => count.ceil_div(250))
  var callers = payloads.map(list => ask(port, kind, list))
  (_, largest) = tasks.all(
    () => tasks.each(edit callers, (i, caller) => check_replies(edit caller, payloads[i])),
    () => work(port, kind, limit, lookup_count),
  )
  if largest != min(limit, lookup_count) { panic("no batch was full") }
}

// A caller sends all of its requests before it reads anything, though the answers start at once.
fn run_without_reading(port: net.Port, payloads: [Text]) {
  _ = tasks.all(
    () => work(port, "unread", 1, payloads.size),
    () => {
      var caller = send_requests(port, "unread", payloads)
      check_replies(edit caller, payloads)
    },
  )
}

fn main() {
  program = Env.get("PROGRAM") else panic("PROGRAM isn't set")
  port = settings.port("PORT") else panic("PORT isn't set")
  command = exec.any_program(program, ["--listen", "127.0.0.1:{port}"])
  tokens = exec.EnvVar { name: "WORKER_TOKENS", value: "test:0123456789abcdef" }
  start = exec.Start { output: :pipe, error: :inherit, settings: [tokens] }
  :started(server) = exec.start(command, start) else panic("the relay didn't start")
  if Exec.stream(server, :output)?.next() is none { panic("the relay didn't start") }

  // These make 9,600 lookups, so every batch is full and none is held for its deadline.
  crowd = List.filled_by(
    200,
    caller => ["shared", "bad"] + List.filled_by(48, i => "{(caller * 48 + i) % 9_598}"),
  )
  run(port, "crowd", 50, crowd)
  largest = List.filled_by(10_000, i => "{i}".pad_end(4_070, 'x'))
  run(port, "largest", 1_000, [largest])
  run_without_reading(port, largest)
  run(port, "popular", 1, List.filled(5, List.filled(10_000, "same")))

  if exec.stop(server, :term, 10s) is not :exited(0) { panic("the relay didn't stop cleanly") }
}
