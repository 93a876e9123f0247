// Which requests are open, and which lookup each one is waiting for. Requests that ask the same
// question share a lookup, which lasts until the last of them is closed.
import shared_state { Table, Visitor }
import ./outboxes { ConnectionId }
import ./protocol { Item, LookupId, Name, Question }

// One event replies to all who share a lookup, and nobody else is served meanwhile.
const max_seats = 250

// A tag only means something on the connection that chose it.
pub data RequestId { caller: ConnectionId, tag: Name }

pub RequestId is Ordered

// A lookup's requests sit in seats that are numbered from 0, with no gaps.
type Request { question: Frozen<Question>, lookup: LookupId, seat: Int }

// Once its seats have all been taken, those who ask its question get another lookup.
type Lookup {
  question: Frozen<Question>,
  first_to_overlap: LookupId,
  request_count: Int,
  has_filled: Bool = false,
}

// The lookups of one question that have filled, and still have requests.
type Crowd { first_to_overlap: LookupId, lookup_count: Int = 0 }

pub type Book {
  requests: Table<RequestId, Request> = Table(),
  lookups: Table<LookupId, Lookup> = Table(),
  seats: Table<(LookupId, Int), RequestId> = Table(),
  by_question: Table<Question, LookupId> = Table(),
  crowds: Table<Question, Crowd> = Table(),
  next_lookup: Int = 1,
}
  // Every open request has a seat at a lookup of the very question that it asked.
  claim every id: RequestId {
    if @requests.get(id) is some(request) {
      @lookups.get(request.lookup) is some(lookup)
        and lookup.question == request.question
        and 0 <= request.seat < lookup.request_count
        and @seats.get((request.lookup, request.seat)) == id
    }
  }

  // Nobody else has a seat there.
  claim every id: LookupId {
    every seat: Int {
      if @lookups.get(id) is some(lookup) and 0 <= seat < lookup.request_count {
        @seats.get((id, seat)) is some(seated)
          and @requests.get(seated) is some(request)
          and request.lookup == id
          and request.seat == seat
      }
    }
  }

  // Each question has at most one lookup that hasn't filled, and no lookup outlasts its requests.
  claim every id: LookupId {
    if @lookups.get(id) is some(lookup) {
      (@by_question.get(lookup.question) == id) == not lookup.has_filled
        and 0 < lookup.request_count <= max_seats
        and (lookup.has_filled or lookup.request_count < max_seats)
        and Int(id) < @next_lookup
    }
  }

  claim every question: Question {
    if @by_question.get(question) is some(id) { @question_of(id) == question }
  }

  // A lookup only stops taking requests when it has 250.
  claim every method {
    every id: LookupId {
      if @has_filled(id) and not (old self).has_filled(id) { @lookups.at(id).request_count == 250 }
    }
  }

  claim every method {
    every item: Item {
      if (old self).agrees_with(item) { @agrees_with(item) }
    }
  }

  // An id never comes to stand for another question, so a late answer can't reach the wrong caller.
  claim every method {
    @next_lookup >= old @next_lookup and every id: LookupId {
      if Int(id) < old @next_lookup and @question_of(id) is some(question) {
        (old self).question_of(id) == question
      }
    }
  }

pub fn Book.new() -> Book { Book {} }

pub fn Book.visit_tables(edit self, edit visitor: Visitor) {
  claim every id: RequestId { @has_same(old self, id) }
  claim every id: LookupId { @question_of(id) == (old self).question_of(id) }

  @requests.visit(edit visitor)
  @lookups.visit(edit visitor)
  @seats.visit(edit visitor)
  @by_question.visit(edit visitor)
  @crowds.visit(edit visitor)
}

// What an open request asked.
pub spec fn Book.asked_by(self, id: RequestId) -> Question? {
  if @requests.get(id) is some(request) { request.question.value } else { none }
}

pub spec fn Book.lookup_of(self, id: RequestId) -> LookupId? {
  if @requests.get(id) is some(request) { request.lookup } else { none }
}

pub spec fn Book.question_of(self, id: LookupId) -> Question? {
  if @lookups.get(id) is some(lookup) { lookup.question.value } else { none }
}

spec fn Book.has_filled(self, id: LookupId) -> Bool {
  @lookups.get(id) is some(lookup) and lookup.has_filled
}

// Whether an answer to this item could only ever go to requests that asked its question.
pub spec fn Book.agrees_with(self, item: Item) -> Bool {
  Int(item.id) < @next_lookup
    and if @question_of(item.id) is some(question) { question == item.question.value } else { true }
}

pub fn Book.is_open(self, id: RequestId) -> Bool { @requests.has(id) }

pub fn Book.has_lookup(self, id: LookupId) -> Bool { @lookups.has(id) }

// The lookup that a request is waiting for, if it's open.
pub fn Book.find_lookup(self, id: RequestId) -> LookupId? {
  claim result == @lookup_of(id)

  @requests.get(id)?.lookup
}

// The earliest lookup of the same question since which some request for it has always been open.
pub fn Book.first_to_overlap(self, id: LookupId) -> LookupId { @lookups.at(id).first_to_overlap }

// Returns lookups as a worker is to see them.
pub fn Book.items(self, ids: [LookupId]) -> List<Item> {
  claim result.map(item => item.id) == ids
  claim every item in result {
    item.question.value == @question_of(item.id) and @agrees_with(item)
  }

  ids.map(id => @item(id))
}

pub fn Book.item(self, id: LookupId) -> Item {
  require @has_lookup(id)
  claim result.id == id and result.question.value == @question_of(id) and @agrees_with(result)

  Item { id, question: @lookups.at(id).question }
}

// Opens a request, and returns the lookup that will answer it.
pub fn Book.open(edit self, id: RequestId, question: Question) -> LookupId {
  require not @is_open(id)
  claim @asked_by(id) == question and @lookup_of(id) == result
  claim @question_of(result) == question
  claim (old self).question_of(result) is none or (old self).question_of(result) == question
  claim every other: LookupId {
    other == result or @question_of(other) == (old self).question_of(other)
  }

  claim every other: RequestId { other == id or @has_same(old self, other) }

  // Identical requests are folded together.
  claim every other: RequestId {
    if @asked_by(other) == question and @lookup_of(other) is some(lookup) {
      lookup == result or (old self).has_filled(lookup)
    }
  }

  if not @by_question.has(question) {
    new_id = LookupId(@next_lookup)
    first_to_overlap = @crowds.get(question)?.first_to_overlap else new_id
    @by_question.put(question, new_id)
    @lookups.put(new_id, Lookup {
      question: Frozen.of(question),
      first_to_overlap,
      request_count: 0,
    })

    @next_lookup += 1
  }

  lookup_id = @by_question.at(question)
  lookup = copy @lookups.at(lookup_id)
  seat = lookup.request_count
  @requests.put(id, Request { question: lookup.question, lookup: lookup_id, seat })
  @seats.put((lookup_id, seat), id)
  has_filled = seat + 1 == max_seats
  @lookups.put(lookup_id, Lookup { ..lookup, request_count: seat + 1, has_filled })
  if has_filled {
    @by_question.remove(question)
    @crowds.get_or_insert(question, Crowd {
      first_to_overlap: lookup.first_to_overlap,
    }).lookup_count += 1
  }

  lookup_id
}

// Closes a request, whether it was answered, canceled or timed out. Returns the lookup that it was
// waiting for.
pub fn Book.close(edit self, id: RequestId) -> ignorable Item {
  require @is_open(id)
  claim not @is_open(id)
  claim old @lookup_of(id) == result.id and old @asked_by(id) == result.question.value
  claim (old self).question_of(result.id) == result.question.value
  claim every lookup: LookupId {
    @question_of(lookup) == (old self).question_of(lookup)
      or (lookup == result.id and @question_of(lookup) is none)
  }

  // Everyone else still waits for the same lookup, which the type's claim says is still there.
  claim every other: RequestId { other == id or @has_same(old self, other) }

  request = copy @requests.at(id)
  lookup = copy @lookups.at(request.lookup)
  last_seat = lookup.request_count - 1

  // The request in the last seat moves into the gap.
  moved = copy @seats.at((request.lookup, last_seat))
  @requests.put(moved, Request { ..@requests.at(moved), seat: request.seat })
  @seats.put((request.lookup, request.seat), moved)
  @seats.remove((request.lookup, last_seat))
  @requests.remove(id)

  if last_seat > 0 {
    @lookups.put(request.lookup, Lookup { ..lookup, request_count: last_seat })
  } else {
    @lookups.remove(request.lookup)
    if lookup.has_filled {
      edit crowd = @crowds.at_to_edit(lookup.question)
      crowd.lookup_count -= 1
      if crowd.lookup_count == 0 { @crowds.remove(lookup.question) }
    } else {
      @by_question.remove(lookup.question)
    }
  }

  Item { id: request.lookup, question: request.question }
}

// Returns the requests that a lookup's answer is for, or nothing if they've all been closed.
pub fn Book.requests_for(self, id: LookupId) -> List<RequestId> {
  claim every request in result { @is_open(request) and @asked_by(request) == @question_of(id) }
  claim every request: RequestId { result.has(request) == (@lookup_of(request) == id) }
  claim result.size <= 250

  lookup = @lookups.get(id) else return []
  List.filled_by(lookup.request_count, seat => @seats.at((id, seat)))
}

pub proof fn Book.lookups_are_wanted(self, id: LookupId) {
  claim if @question_of(id) is not none {
    any request: RequestId { @lookup_of(request) == id }
  }

  if @seats.get((id, 0)) is some(first) {
    // Whoever is in its first seat wants it.
    prove if @question_of(id) is not none { @lookup_of(first) == id }
  }
}

pub spec fn Book.has_same(self, before: Book, id: RequestId) -> Bool {
  @asked_by(id) == before.asked_by(id) and @lookup_of(id) == before.lookup_of(id)
}
