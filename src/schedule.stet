// Keys in order of their times. Unlike a plain priority queue, it can move or remove any key.
import shared_state { PriorityQueue, Table, Visitor }

// `order` may also have stale entries, which no longer match `times`. Its first one is never stale.
pub type Schedule<K: Key + Ordered + Copy + Owned, T: Ordered + Plain = MonotonicTime> {
  times: Table<K, T> = Table(),
  order: PriorityQueue<(T, K)> = PriorityQueue(),
  keys: ProofOnly<SpecSet<K>> = proof_only(SpecSet<K>()),
}
  // A Table doesn't claim that its size is the number of its keys, so that's kept track of here.
  claim @times.size() == @keys.size() and every key: K { @times.has(key) == @keys.has(key) }

pub fn Schedule.new<K: Key + Ordered + Copy + Owned, T: Ordered + Plain>() -> Schedule<K, T> {
  Schedule {}
}

pub fn Schedule.visit_tables(edit self, edit visitor: Visitor) {
  claim every key: K { @time_of(key) == (old self).time_of(key) }

  @times.visit(edit visitor)
  @order.visit(edit visitor)
}

pub fn Schedule.size(self) -> Size {
  claim if result == 0 { @is_empty() }

  @times.size()
}

pub spec fn Schedule.is_empty(self) -> Bool {
  every key: K { @time_of(key) is none }
}

pub fn Schedule.has(self, key: K) -> Bool {
  claim result == (@time_of(key) is not none)

  @times.has(key)
}

pub fn Schedule.at(self, key: K) -> T { @times.at(key) }

pub spec fn Schedule.time_of(self, key: K) -> T? {
  opaque
  @times.get(key)
}

// Nothing is claimed of a PriorityQueue, so these check what the proofs need from it.
pub fn Schedule.first_time(self) -> T? {
  claim if result is none { @is_empty() }

  if @size() == 0 { return none }
  (@order.first() else panic("the order has lost a key")).0
}

// Of keys with the same time, the smallest comes first.
pub fn Schedule.first_key(self) -> K? {
  claim match result {
    some(key) => @time_of(key) is some(time) and @first_time() == time
    none => @is_empty()
  }

  if @size() == 0 { return none }
  (time, key) = @order.first() else panic("the order has lost a key")
  if @times.get(key) != time { panic("the first entry is stale") }
  key
}

// Calls `visit` with each time, in no particular order.
pub fn Schedule.each_time(self, visit: fn(T)) { @times.each((_, time) => visit(time)) }

// Returns the first key, if its time has come.
pub fn Schedule.first_due(self, now: T) -> K? {
  claim if result is some(key) { @time_of(key) is some(time) and time <= now }

  if (try @first_time()) > now { none } else { @first_key() }
}

pub fn Schedule.pop_due(edit self, now: T) -> K? {
  key = try @first_due(now)
  @remove(key)
  key
}

pub fn Schedule.set(edit self, key: K, time: T) {
  claim @time_of(key) == time
  claim every other: K { other == key or @time_of(other) == (old self).time_of(other) }

  if @times.get(key) == time { return }
  @times.put(key, time)
  @keys = proof_only(@keys.with_key(key))
  @order.push((time, key))
  @drop_stale()
}

pub fn Schedule.remove(edit self, key: K) {
  claim @time_of(key) is none
  claim every other: K { other == key or @time_of(other) == (old self).time_of(other) }

  if not @times.has(key) { return }
  @times.remove(key)
  @keys = proof_only(@keys.without(key))
  @drop_stale()
}

fn Schedule.drop_stale(edit self) {
  // Without this, stale entries could pile up for as long as an early key stays in front of them.
  if @order.size() > 2 * @times.size() {
    @order = PriorityQueue()
    @times.each((key, time) => @order.push((time, key)))
  }

  while @order.first() is some((time, key)) and @times.get(key) != time { _ = @order.pop() }
}
