// These tests run the real main on a simulated network and clock.
import server/scenarios { checkpoint, send_sigterm, wait, write_bytes }

with scenarios

fn with_relay(scenario: fn()) {
  scenarios.run(main, settings: ["--listen", "127.0.0.1:8090"], scenario)
}

// Sends text on the named connection, which stays open, and returns what arrives within 100 ms.
fn send(connection: Str, text: Str) -> Text {
  write_bytes(connection, text, 100ms).bytes().utf8_lossy()
}

fn receive(connection: Str) -> Text { send(connection, "") }

fn expect_refusal(connection: Str, text: Str, reason: Str) {
  reply = write_bytes(connection, text, 1s)
  expect reply.bytes().utf8_lossy() == "error {reason}\n"
  expect reply.is_closed()
}

test "a request that nobody answers times out at its own deadline" {
  with_relay(() => {
    expect send("ann", "ask slow users 5000 x\nask quick users 1000 y\n") == ""
    wait(700ms)
    expect receive("ann") == ""
    wait(100ms)
    expect receive("ann") == "timeout quick\n"
    wait(4s)
    expect receive("ann") == "timeout slow\n"
  })
}

test "a tag can be used again after its reply, and not before" {
  with_relay(() => {
    expect send("ann", "ask a users 10 x\n") == "timeout a\n"
    expect send("ann", "ask a users 5000 x\n") == ""
    expect send("bob", "ask a users 5000 x\n") == ""
    expect_refusal("ann", "ask a users 5000 y\n", "that tag is in use")
  })
}

test "a canceled request gets one reply, and nobody else's is touched" {
  with_relay(() => {
    expect send("ann", "ask a users 1000 x\n") == ""
    expect send("bob", "ask a users 1000 x\ncancel a\ncancel a\ncancel b\n") == "canceled a\n"
    wait(1s)
    expect receive("ann") == "timeout a\n"
    expect receive("bob") == ""
  })
}

test "a bad line closes the connection" {
  with_relay(() => {
    expect_refusal("ann", "hello\nask a users 1 x\n", "that line isn't a command")
    expect_refusal("bob", "ask a users 1 {"x".repeat(4_083)}\n", "that line is too long")
    expect send("cy", "ask a users 1 {"x".repeat(4_082)}\n") == "timeout a\n"
  })
}

test "a caller is only idle once its last deadline has passed" {
  with_relay(() => {
    expect send("ann", "ask a users 120000 x\n") == ""
    wait(150s)
    reply = write_bytes("ann", "", 1s)
    expect reply.bytes() == "timeout a\n" and not reply.is_closed()
    wait(30s)
    expect write_bytes("ann", "", 1s).is_closed()
  })
}

test "a shutdown tells callers, and doesn't wait for their deadlines" {
  with_relay(() => {
    expect send("ann", "ask a users 60000 x\n") == ""
    since = checkpoint()
    send_sigterm()
    expect since.exit_codes() == [0]
    expect checkpoint().at - since.at < 3000
    expect receive("ann") == "error the relay is shutting down\n"
  })
}
