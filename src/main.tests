// These tests run the real main on a simulated network and clock.
import tasks
import server/scenarios { checkpoint, close, send_sigterm, wait, write_bytes }

fn with_server(scenario: fn()) {
  scenarios.run(main, settings: ["--listen", "127.0.0.1:8090"], scenario)
}

// Sends text on the named connection, which stays open, and returns what arrives within a second.
fn send(connection: Str, text: Str) -> Text {
  write_bytes(connection, text, 1s).bytes().utf8_lossy()
}

fn receive(connection: Str) -> Text { send(connection, "") }

fn join(name: Str) {
  expect send(name, "join {name}\n").contains("You're at the market stall.")
}

test "players see who comes and goes at their own stall" with scenarios {
  with_server(() => {
    expect receive("ann").starts_with("Thumping for the Middle\n")
    join("ann")
    expect send("bob", "JOIN Bob\r\n").contains("Here now: ann, bob.")
    expect send("cy", "join cy porch\n").contains("You're at the porch stall. Here now: cy.")
    expect send("bob", "quit\n") == "Goodbye.\n"
    expect receive("ann") == "bob arrives.\nbob leaves.\n"
    expect receive("cy") == ""
  })
}

test "a dropped connection frees its name" with scenarios {
  with_server(() => {
    join("ann")
    expect send("other", "join ann\n").contains("! Somebody at that stall has that name.")
    close("ann")
    wait(1s)
    expect send("other", "join ann\n").contains("Here now: ann.")
  })
}

test "of seven who join at once, six get in" with scenarios {
  with_server(() => {
    replies = simulate(only: [], () => tasks.map_index(7, i => send("p{i}", "join p{i}\n")))
    expect replies.count(reply => reply.contains("You're at the market stall.")) == 6
    expect replies.count(reply => reply.contains("! That stall is full.")) == 1
  })
}

test "nonsense ends a stranger's connection, but not a player's" with scenarios {
  with_server(() => {
    expect write_bytes("stranger", "EHLO there\njoin eve\n", 1s).is_closed()

    join("ann")
    expect send("ann", "\ndance\n") == "! That isn't a command. `help` lists them.\n"
    expect send("ann", "{"x".repeat(5000)}\n") == "! That line is too long.\n"
    expect send("ann", "join ann\n") == "! You're at a stall already.\n"
  })
}

test "a shutdown doesn't wait for an idle player" with scenarios {
  with_server(() => {
    join("ann")
    since = checkpoint()
    send_sigterm()
    expect since.exit_codes() == [0]
    elapsed_ms = checkpoint().at - since.at
    expect elapsed_ms < 1000
  })
}
