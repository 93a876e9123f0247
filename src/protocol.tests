test "a payload is the rest of the line, exactly as it was sent" {
  payload = each("", "ann", " two  words\t", "né")
  expect parse_caller_line("ask a1 users 250 {payload}")
    == :ask(Ask { tag: "a1", question: Question { kind: "users", payload }, time_allowed: 250ms })
}

test "a deadline is from a millisecond to an hour" {
  expect parse_caller_line("ask a users {each("1", "3600000")} x") is not none
  deadline = each("0", "-1", "+1", "1s", "", "3600001", "18446744073709551615")
  expect parse_caller_line("ask a users {deadline} x") is none
}

test "a tag or a kind is 1 to 64 printable ASCII characters" {
  expect parse_caller_line("ask {"t".repeat(64)} {"k".repeat(64)} 5 x") is not none
  name = each("", "né", "a\tb", "n".repeat(65))
  expect parse_caller_line("ask {name} users 5 x") is none
  expect parse_caller_line("ask a {name} 5 x") is none
}

test "a payload can't hide a second line, and has to be UTF-8" {
  byte: u8 = each(0, 11, 12, 13, 255)
  expect parse_caller_line(concat(["ask a users 5 x", [byte], "item 1 y"])) is none
}

test "of all characters, just the line ends and the control characters but tab are refused" {
  prefix = each("ask a users 5 ", "answer 1 ", "reject 1 ")
  var refused = List<Int>()
  for code in 0..=0x10_ffff {
    char = Char.of(u32(code)) else continue
    line = "{prefix}x{char}y"
    if parse_caller_line(line) is none and parse_worker_line(line) is none { refused.push(code) }
  }

  controls = List.filled_by(32, i => i) + List.filled_by(33, i => 0x7f + i)
  expect refused == controls.filter(code => code != 9) + [0x2028, 0x2029]
}

test "a worker's limit is from 1 to 1000" {
  limit: Limit = each(1, 1_000)
  expect parse_hello("worker users {limit} key") == Hello { kind: "users", limit, token: "key" }
  expect parse_hello("worker users {each("0", "1001", "many", "")} key") is none
}

test "an answer is the rest of the line, and comes back to the caller unchanged" {
  text = each("", "7", " two  words\t", "né")
  expect parse_worker_line("answer 12 {text}") == :answer(LookupId(12), text)
  expect format(:reply("a", :ok(Frozen.of(text)))) == "ok a {text}\n"
  expect parse_worker_line("{each("answer", "reject")} {each("", "x", "-1", "9".repeat(19))} a")
    is none
}

test "a hold limit is from nothing to an hour" {
  ms = each(0, 20, 3_600_000)
  expect parse_caller_line("hold {ms}") == :hold(ms * 1ms)
  rest = each("", " ", " -1", " +1", " 1s", " 1 2", " 3600001", " 9223372036854775807")
  expect parse_caller_line("hold{rest}") is none
}
