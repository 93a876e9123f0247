fn request(caller: Int) -> RequestId { RequestId { caller: ConnectionId(caller), tag: "a" } }

fn user(payload: Str) -> Question { Question { kind: "users", payload } }

test "requests share a lookup only if their kinds and payloads are the same" {
  var book = Book()
  first = book.open(request(1), user("ann"))
  expect book.open(request(2), user("ann")) == first
  expect book.open(request(3), user("Ann")) != first
  expect book.open(request(4), Question { kind: "teams", payload: "ann" }) != first
  expect book.requests_for(first) == [request(1), request(2)]
}

test "a shared lookup lasts until its last request is closed" {
  var book = Book(), callers: List<Int> = [1, 2, 3]
  lookup = book.open(request(1), user("ann"))
  for caller in [2, 3] { _ = book.open(request(caller), user("ann")) }
  while not callers.is_empty() {
    book.close(request(callers.remove(each(0..callers.size))))
    expect book.requests_for(lookup).sorted() == callers.map(request)
  }

  expect book.requests.size() + book.lookups.size() == 0
  expect book.seats.size() + book.by_question.size() == 0
  expect book.open(request(1), user("ann")) != lookup
}
