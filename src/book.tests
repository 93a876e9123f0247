fn request(caller: Int) -> RequestId { RequestId { caller: ConnectionId(caller), tag: "a" } }

fn user(payload: Str) -> Question { Question { kind: "users", payload } }

test "requests share a lookup only if their kinds and payloads are the same" {
  var book = Book()
  first = book.open(request(1), user("ann"))
  expect book.open(request(2), user("ann")) == first
  expect book.open(request(3), user("Ann")) != first
  expect book.open(request(4), Question { kind: "teams", payload: "ann" }) != first
  expect book.requests_for(first) == [request(1), request(2)]
}

test "lookups of one question overlap for as long as any of its requests is open" {
  var book = Book()
  first = book.open(request(0), user("ann"))
  for caller in 1..max_seats { _ = book.open(request(caller), user("ann")) }
  for _ in 0..2 {
    next = book.open(request(-1), user("ann"))
    expect next != first and book.first_to_overlap(next) == first
    book.close(request(-1))
  }

  for caller in 0..max_seats { book.close(request(caller)) }
  fresh = book.open(request(0), user("ann"))
  expect book.first_to_overlap(fresh) == fresh and book.crowds.is_empty()
}

test "a shared lookup lasts until its last request is closed" {
  var book = Book(), callers: List<Int> = [1, 2, 3]
  lookup = book.open(request(1), user("ann"))
  for caller in [2, 3] { _ = book.open(request(caller), user("ann")) }
  while not callers.is_empty() {
    book.close(request(callers.remove(each(0..callers.size))))
    expect book.requests_for(lookup).sorted() == callers.map(request)
  }

  expect book.requests.size() + book.lookups.size() == 0
  expect book.seats.size() + book.by_question.size() == 0
  expect book.open(request(1), user("ann")) != lookup
}
