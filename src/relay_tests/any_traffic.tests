// Rules 1 to 5 and 16: each request gets its own one reply, and its caller can always be cleared
// away, whatever everyone else does.
import random
import runtime
import shared_state { SharedState, Table, Visitor }
import ../book { RequestId }
import ../protocol { Ask, LookupId, Name, Question }
import ../relay { has_no_callers, has_no_workers, Relay }
import ./world { draw_hold, FakeWorker, new_world, World }

fn World.take_random_step(edit self, edit rng: random.Rng, hold: Duration = 1h) {
  caller = @callers[rng.below(@callers.size)]
  request = RequestId { caller, tag: "t{rng.below(6)}" }
  kind: Name = if rng.below(4) == 0 { "teams" } else { "users" }
  worker = @workers.keys().get(rng.below(3))
  match rng.below(21) {
    0..=9 => if not @open.has(request) {
      payload = ["a", "b", "c", "d", "e", "f", "bad", "bad too", "poison"][rng.below(9)]
      time_allowed = [5ms, 60ms, 400ms, 1m, 1h][rng.below(5)]
      has_memory = rng.below(30) > 0
      @ask(request, Question { kind, payload }, time_allowed, has_memory, hold)
    }
    10 | 11 => @cancel(request)
    12 => {
      @drop_caller(caller)
      @callers.push(@relay.add_caller())
    }
    13 | 14 => if worker is some(id) {
      @drop_worker(id)
    } else {
      fixed = [0s, 10ms, 10ms, 100ms, 1m][rng.below(5)]
      @add_worker(FakeWorker { kind, limit: 1 + rng.below(6), fixed, per_item: 1ms })
    }
    15 | 16 => if worker is some(id) { @work(id, answers_first: true) }
    17 => if worker is some(id) {
      item = rng.choice(@sent.values()) else LookupId(1)
      @stray(id, item, batch_number: @workers[id].batch_number - rng.below(2))
    }
    else => @pass([1ms, 20ms, 20ms, 200ms, 11s][rng.below(5)])
  }
}

fn wind_down(edit world: World) {
  // With sound workers, every request that has time left is settled by a worker.
  for id in world.workers.keys() { world.drop_worker(id) }
  for kind in ["users", "teams"] {
    world.add_worker(FakeWorker { kind, limit: 3, fixed: 1ms, per_item: 0s })
  }

  world.pass(1s)
  timeouts = world.count("timeout")
  world.pass(1h)
  expect world.open.is_empty() and world.count("timeout") == timeouts

  for id in world.workers.keys() { world.drop_worker(id) }
  for caller in copy world.callers { world.drop_caller(caller) }
  expect has_no_callers(world.relay) and has_no_workers(world.relay)
  expect world.relay.next_timer() is none
}

test "the rules hold whatever callers and workers do, and nothing is left behind" (seed: u64) {
  var world = new_world(3), rng = random.new(seed)
  for _ in 0..160 { world.take_random_step(edit rng) }
  wind_down(edit world)
}

test "the rules also hold when callers limit their holds and hurry" (seed: u64) {
  var world = new_world(3), rng = random.new(seed)
  for _ in 0..160 {
    hold = draw_hold(edit rng)
    world.take_random_step(edit rng, hold)
    if rng.below(8) == 0 and rng.choice(world.open.keys()) is some(request) { world.hurry(request) }
  }

  wind_down(edit world)
}

test "a caller over its quota, or a relay short of memory, gets busy" {
  var world = new_world(2)
  question = Question { kind: "users", payload: "a" }
  for i in 0..=10_000 {
    world.ask(RequestId { caller: world.callers[0], tag: "t{i}" }, question, 1s)
  }

  world.ask(RequestId { caller: world.callers[1], tag: "t" }, question, 1s)
  expect world.count("busy") == 1 and world.open.size == 10_001

  caller = world.callers[1]
  world.relay.ask(caller, Ask { tag: "u", question, time_allowed: 1s }, false, world.now)
  expect world.relay.take_messages(caller) == [:reply("u", :busy)]
}

// At its shortest of memory, the shared state only allows a change that removes more rows than it
// adds. A simulated shortage also allows one that breaks even, so each change here adds one more.
data Padded { relay: Relay, padding: Table<Int, ()> = Table() }

fn Padded.visit_tables(edit self, edit visitor: Visitor) {
  @relay.visit_tables(edit visitor)
  @padding.visit(edit visitor)
}

shared port Starved = SharedState<Padded>

fn Padded.pad(edit self) { @padding.put(@padding.size(), ()) }

test "whatever callers had open or unread, they're cleared away however short memory is" (
  seed: u64,
) {
  var world = new_world(3), rng = random.new(seed)
  for _ in 0..rng.below(160) { world.take_random_step(edit rng, draw_hold(edit rng)) }
  for caller in world.callers {
    for _ in 0..rng.below(3) { world.relay.send_stats(caller, "users") }
  }

  with Starved = shared_state.new(Padded { relay: world.relay }, Padded.visit_tables) {
    runtime.simulate_memory_shortage(true)
    for caller in world.callers {
      shared_state.change(Starved, (state, _) => {
        state.relay.leave(caller)
        state.pad()
      })

      while shared_state.read(Starved, state => state.relay.has_any_to_clear_away()) {
        shared_state.change(Starved, (state, _) => {
          state.relay.clear_away()
          state.pad()
        })
      }
    }

    runtime.simulate_memory_shortage(false)
    relay = shared_state.read(Starved, state => copy state.relay)
    expect has_no_callers(relay)
  }
}
