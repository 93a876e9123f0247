// The lines that the relay reads and writes. README.md describes them.

pub const max_line_size = 4_096
pub const max_batch_size = 1_000
pub const max_open_requests = 10_000  // for each connection
const max_deadline_ms = 3_600_000
pub const max_hold = 1h  // No deadline is later, so this is as good as no limit.

// A request's tag, or a kind of lookup.
pub type Name = Text where 1 <= it.size <= 64 and it.bytes.all(byte => byte is '!'..='~')

// Questions of the same kind can go in one batch, and equal ones can share an answer.
pub data Question { kind: Name, payload: Text }

// The number by which a worker knows a question.
pub type LookupId = distinct Int

// How long a request may be held for a fuller batch.
pub type HoldLimit = Duration where 0s <= it <= max_hold

pub data Ask { tag: Name, question: Question, time_allowed: Duration }

pub type CallerLine =
  | ask(Ask)
  | cancel(tag: Name)
  | hold(HoldLimit)
  | hurry(tag: Name)
  | stats(kind: Name)

// The most items that a worker takes in one batch.
pub type Limit = Int where 1 <= it <= max_batch_size

pub data Hello { kind: Name, limit: Limit, token: Text }
pub type WorkerLine = answer(item: LookupId, text: Text) | reject(batch: Int, reason: Text)

// How a request ended. Its text is shared among all who asked.
pub type Outcome = ok(Frozen<Text>) | invalid(Frozen<Text>) | failed | timeout | canceled | busy

// Why the relay ends a connection.
pub table Violation | reason: Literal {
  bad_line          | "that line isn't a command"
  tag_in_use        | "that tag is in use"
  bad_token         | "that token isn't valid"
  too_many_tries    | "too many wrong tokens, so try later"
  unknown_item      | "that item isn't waiting for your answer"
  unknown_batch     | "that batch isn't waiting for your answer"
  too_slow          | "that batch took too long"
}

pub data Item { id: LookupId, question: Frozen<Question> }

pub data WorkerStats {
  name: Text,
  limit: Limit,
  batch_count: Int,
  item_count: Int,
  fixed: Duration,
  per_item: Duration,
}

pub type Message =
  | reply(tag: Name, outcome: Outcome)
  | batch(number: Int, items: List<Item>)
  | stats(List<WorkerStats>)
  | error(Violation)

pub fn parse_caller_line(line: [u8]) -> CallerLine? {
  claim if result is some(:ask(ask)) { stays_on_one_line(ask.question.payload) }

  (command, arguments) = first_word(try plain_text(line))
  match command {
    "ask" => parse_ask(arguments)
    "cancel" => :cancel(try Name.of(arguments))
    "hold" => :hold(try HoldLimit.of(Duration.from_ms(try parse_number(arguments))))
    "hurry" => :hurry(try Name.of(arguments))
    "stats" => :stats(try Name.of(arguments))
    else => none
  }
}

fn parse_ask(arguments: Str) -> CallerLine? {
  (tag, after_tag) = first_word(arguments)
  (kind, after_kind) = first_word(after_tag)
  (deadline, payload) = first_word(after_kind)
  deadline_ms = try parse_number(deadline)
  if not 1 <= deadline_ms <= max_deadline_ms { return none }
  question = Question { kind: try Name.of(kind), payload }
  :ask(Ask { tag: try Name.of(tag), question, time_allowed: Duration.from_ms(deadline_ms) })
}

// Reads the first line of a worker's connection.
pub fn parse_hello(line: [u8]) -> Hello? {
  ["worker", kind, limit, token] = (try plain_text(line)).words().list() else return none
  Hello { kind: try Name.of(kind), limit: try Limit.of(try parse_number(limit)), token }
}

pub fn parse_worker_line(line: [u8]) -> WorkerLine? {
  claim if result is some(:answer(_, text) | :reject(_, text)) { stays_on_one_line(text) }

  (command, arguments) = first_word(try plain_text(line))
  (number, text) = first_word(arguments)
  match command {
    "answer" => :answer(LookupId(try parse_number(number)), text)
    "reject" => :reject(try parse_number(number), text)
    else => none
  }
}

// No reader that ends its lines at an ASCII character can take part of this text for another line.
spec fn stays_on_one_line(text: Str) -> Bool {
  every byte in text.bytes { byte >= ' ' or byte == '\t' }
}

// Payloads are passed on inside other people's lines. Some readers also end a line at a control
// character such as CR or NEL, or at Unicode's separators, which would let a caller forge an item.
fn plain_text(line: [u8]) -> Str? {
  if line.any(byte => byte < ' ' and byte != '\t') { return none }
  text = try line.utf8()
  for char in text.chars {
    if char is '\u{7f}'..='\u{9f}' | '\u{2028}' | '\u{2029}' { return none }
  }

  text
}

// Returns what comes before the first space, and what comes after it.
fn first_word(text: Str) -> (Str, Str) {
  (word, after) = text.cut(' ')
  (word, after else "")
}

fn parse_number(word: Str) -> Int? { Int.of(try word.parse_digits(10)) }

pub fn format(message: Message) -> Text {
  var text = ""
  each_line(message, line => text.add(line))
  text
}

// A batch may come to megabytes, so this gives it out a line at a time.
pub fn each_line<E>(message: Message, visit: fn(Str) fails E) {
  match message {
    :reply(tag, :ok(answer)) => visit("ok {tag} {answer.value}\n")
    :reply(tag, :invalid(reason)) => visit("invalid {tag} {reason.value}\n")
    :reply(tag, :failed) => visit("failed {tag}\n")
    :reply(tag, :timeout) => visit("timeout {tag}\n")
    :reply(tag, :canceled) => visit("canceled {tag}\n")
    :reply(tag, :busy) => visit("busy {tag}\n")
    :batch(number, items) => {
      visit("batch {number} {items.size}\n")
      for item in items { visit(format_item(item)) }
    }
    :stats(workers) => {
      visit("stats {workers.size}\n")
      for worker in workers { visit(format_worker(worker)) }
    }
    :error(violation) => visit("error {violation.reason}\n")
  }
}

fn format_item(item: Item) -> Text { "item {Int(item.id)} {item.question.payload}\n" }

fn format_worker(stats: WorkerStats) -> Text {
  counts = "limit={stats.limit} batches={stats.batch_count} items={stats.item_count}"
  costs = "fixed_us={stats.fixed.micros()} per_item_us={stats.per_item.micros()}"
  "worker {stats.name} {counts} {costs}\n"
}
