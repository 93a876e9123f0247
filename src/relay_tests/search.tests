// Rules 2 and 13: the search for a bad item, and the halves that it skips.
import random
import ../book { RequestId }
import ../outboxes { ConnectionId }
import ../protocol { Limit, LookupId }
import ./world { bulk_worker, FakeWorker, is_bad, new_world, World }

// A plain model of the search for bad items, which remembers every half that there has been.
data Search {
  line: List<List<LookupId>> = [],  // the halves that are still to be sent, or what's left of them
  rejected: List<(List<LookupId>, List<LookupId>)> = [],  // the halves of each, in both orders
  answered: Set<LookupId> = Set(),
}

fn Search.halve(edit self, items: [LookupId], is_rejected: Bool) {
  first = copy items[..(items.size + 1) / 2]
  second = copy items[first.size..]
  @line.append([first, second])
  if not is_rejected { return }
  @rejected.retain(((one, other)) => not (one + other).any(item => items.has(item)))
  @rejected.append([(first, second), (second, first)])
}

fn Search.answer(edit self, item: LookupId, wanted: Set<LookupId>) {
  @answered.add(item)
  (_, other) = copy (@rejected.first_where(
    ((half, _)) => half.has(item) and half.all(its => @answered.has(its))
  ) else return)

  suspects = other.filter(its => wanted.has(its))
  if suspects.size > 1 and @line.has(other) {
    @line.retain(half => half != other)
    @halve(suspects, is_rejected: true)
  }
}

// Checks that a batch is all that fits of one half.
fn Search.send(edit self, items: [LookupId], limit: Limit, wanted: Set<LookupId>) {
  position = @line.find_where(half => half.has(items[0])) else panic("it isn't in a half")
  half = @line.remove(position).filter(item => wanted.has(item))
  expect items.size == min(half.size, limit) and items.all(item => half.has(item))
  @line.push(half.filter(item => not items.has(item)))
}

fn World.wanted_items(self) -> Set<LookupId> {
  Set.of(@open.values().map(open => @sent[open.question]))
}

// No time passes here, so no batch is stuck.
test "a half is skipped just when it's unsent and the other has been answered in full" (seed: u64) {
  var world = new_world(2), rng = random.new(seed), search = Search {}
  bad_share = [4, 16, 40][rng.below(3)]
  for i in 0..2 + rng.below(40) {
    world.ask_for(if rng.below(bad_share) == 0 { "bad{i}" } else { "{i}" }, 1h)
  }

  world.add_worker(bulk_worker)
  var step = 0
  while rng.choice(world.open.keys()) is some(request) {
    step += 1
    sent_count = world.batches.size
    id = rng.choice(world.workers.keys()) else never
    worker = copy world.workers[id]
    owed = worker.owed.map(item => item.id)
    match rng.below(40) {
      0 | 1 => world.cancel(request)
      2 => {
        // This may put the second half ahead of the first.
        urgent = RequestId { caller: world.callers[1], tag: "t{step}" }
        world.ask(urgent, copy world.open[request].question, 30m - step * 1s)
      }
      3 | 4 => {
        if world.workers.size > 2 or rng.below(3) > 0 {
          search.halve(owed, is_rejected: false)
          world.drop_worker(id)
        }

        world.add_worker(FakeWorker { ..bulk_worker, limit: [1, 3, 50][rng.below(3)] })
      }
      5 => world.workers[id].has_bad_item = false  // It answers even the bad ones this time.
      else => if worker.owed.last() is some(item) {
        answers_first = rng.below(4) == 0
        if worker.has_bad_item and (is_bad(item.question) or not answers_first) {
          if worker.batch_size > 1 { search.halve(owed, is_rejected: true) }
        } else {
          search.answer(item.id, world.wanted_items())
        }

        world.work(id, answers_first)
      }
    }

    for batch in world.batches[sent_count..] {
      receiver = world.workers[batch.worker]
      search.send(receiver.owed.map(item => item.id), receiver.limit, world.wanted_items())
    }
  }
}

fn World.payloads_at(self, id: ConnectionId) -> Text {
  @workers[id].owed.map(item => copy item.question.payload).join(" ")
}

// Returns a world whose only worker has rejected these, and has been sent the first half.
fn world_with_rejection(payloads: Str) -> (World, ConnectionId) {
  var world = new_world(1)
  for payload in payloads.words() { world.ask_for(payload, 1m) }
  world.add_worker(bulk_worker)
  id = world.workers.keys()[0]
  world.work(id)
  (world, id)
}

test "a canceled item that's answered all the same counts toward its half" {
  var (world, id) = world_with_rejection("a b c d e f bad h")
  world.cancel(RequestId { caller: world.callers[0], tag: "c" })
  for _ in 0..4 { world.work(id) }
  expect world.payloads_at(id) == "e f"
}

test "a half is sent whole if an item of the other was dropped, since that may be the bad one" {
  var (world, id) = world_with_rejection("a b c d e f bad h")
  for _ in 0..3 { world.work(id) }
  world.drop_worker(id)
  world.cancel(RequestId { caller: world.callers[0], tag: "a" })
  world.add_worker(bulk_worker)
  expect world.payloads_at(world.workers.keys()[0]) == "e f bad h"
}

test "when the bad item is withdrawn from a half that's skipped, nobody else is blamed" {
  var (world, _) = world_with_rejection("a b c d e f bad h")
  world.pass(each(0ms, 15ms))
  world.cancel(RequestId { caller: world.callers[0], tag: "bad" })
  world.pass(1s)
  expect world.count("ok") == 7
}

test "a half that two workers have both rejected is still skipped" {
  var world = new_world(1)
  for tag in "a b c d e f bad h".words() { world.ask_for(tag, 1m, hold: 0s) }
  world.next_batch_delay = 1h
  for _ in 0..2 { world.add_worker(bulk_worker) }
  [stuck, spare] = world.workers.keys() else never
  world.pass(1s)
  world.work(spare)
  world.work(stuck)

  // Each rejection has put the first half in line.
  expect [stuck, spare].all(id => world.payloads_at(id) == "a b c d")
  for _ in 0..4 { world.work(spare) }
  expect world.payloads_at(spare) == "e f"
  world.pass(1s)
  expect world.count("ok") == 7 and world.count("invalid") == 1
}
