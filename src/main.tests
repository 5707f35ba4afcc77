// These tests run the real main on a simulated network and clock.
import codec
import tasks
import server/scenarios { checkpoint, close, send_sigterm, wait, write_bytes, write_bytes_until }

fn with_server(scenario: fn()) {
  scenarios.run(main, settings: ["--listen", "127.0.0.1:8090"], scenario)
}

// Sends text on the named connection, which stays open, and returns what arrives within a second.
fn send(connection: Str, text: Str) -> Text {
  write_bytes(connection, text, 1s).bytes().utf8_lossy()
}

fn receive(connection: Str) -> Text { send(connection, "") }

fn join(name: Str) {
  expect send(name, "join {name}\n").contains("You're at the market stall.")
}

// Opens a connection with these bytes. Returns what follows the greeting, and whether it has ended.
fn open_with(connection: Str, bytes: [u8]) -> (Text, Bool) {
  reply = write_bytes(connection, bytes, 1s)
  told = reply.bytes().utf8_lossy()
  (told.cut_text("or `help`.\n").1 else panic("no greeting"), reply.is_closed())
}

// Starts a round for ann and bob, and returns their names in the order of play.
fn start_pair() -> (Text, Text) {
  join("ann")
  join("bob")
  is_ann_first = send("ann", "start\n").contains("Your turn")
  expect receive("bob").contains("Your turn") != is_ann_first
  if is_ann_first { ("ann", "bob") } else { ("bob", "ann") }
}

// Ann starts a round. Returns all that she's told up to her first turn.
fn start_against(regulars: Int) -> Text {
  join("ann")
  told = send("ann", "regulars {regulars}\nstart\n") + receive("ann")
  expect told.ends_with("Your turn: thump two melons, or buy one.\n")
  told
}

// The shoppers take turns to make thumps that are news to both, even once they're overheard.
fn thump_in_turn(first: Str, second: Str, count: Int) {
  for at, melon in "bcdefghijkl"[..count].char_list() {
    expect send(if at % 2 == 0 { first } else { second }, "thump a {melon}\n").contains(" thumps ")
  }

  _ = (receive(first), receive(second))
}

const byte_order_mark: List<u8> = [0xEF, 0xBB, 0xBF]
const option_code: List<u8> = [0xFF, 0xFD, 0x03]
const not_a_command = "! That isn't a command. Connect again, and type `join NAME`.\n"

type OptionVerb = u8 where 251 <= it <= 254
type OptionByte = u8 where it != '\n'

// Reading lines

test "before joining, a mistyped or early command gets advice" with scenarios {
  with_server(() => {
    _ = receive("ann")
    expect send("ann", "look\nthump\nbuy z\njoin a.b\n") == """
      ! Type `join NAME` first.
      ! Name two melons from A to L, as in `thump A B`.
      ! Name one melon from A to L, as in `buy A`.
      ! Type `join NAME` or `join NAME STALL`. A name is 1 to 16 letters or digits.

      """
    join("ann")
  })
}

test "nonsense ends a stranger's connection, but not a player's" with scenarios {
  with_server(() => {
    expect write_bytes("stranger", "EHLO there\njoin eve\n", 1s).is_closed()

    join("ann")
    expect send("ann", "\ndance\n") == "! That isn't a command. `help` lists them.\n"
    expect send("ann", "{"x".repeat(5000)}\n") == "! That line is too long.\n"
    expect send("ann", "join ann\n") == "! You're at a stall already.\n"
  })
}

test "at a stall, `help` and `quit` take no more words, and a line may have 256 bytes"
    with scenarios {
  with_server(() => {
    join("ann")
    look = send("ann", "look\n")
    expect send("ann", "help me\nquit now\n")
      == "! That isn't a command. `help` lists them.\n".repeat(2)
    expect send("ann", "{"look".pad_end(256)}\n") == look
    expect send("ann", "{"look".pad_end(257)}\n") == "! That line is too long.\n"
    expect send("ann", "look\n") == look and look.starts_with("You're at the market stall.")
  })
}

test "clients who all send lines nonstop get every answer, in order" with scenarios {
  with_server(() => {
    answers = [
      ("thump\n", "! Name two melons from A to L, as in `thump A B`.\n"),
      ("\n", ""),
      ("regulars 0\n", "The stall already has 0 regulars.\n"),
      ("{"x".repeat(300)}\n", "! That line is too long.\n"),
      ("odds\n", "! Type `start` to begin a round first.\n"),
    ]
    lines = answers.map(each => each.0).join("").repeat(20) + "quit\n"
    expected = answers.map(each => each.1).join("").repeat(20) + "Goodbye.\n"
    for i in 0..3 { _ = send("p{i}", "join ann stall{i}\n") }
    replies = simulate(only: [], () => tasks.map_index(3, i => {
      write_bytes_until("p{i}", lines, 1m, reply => reply.is_closed()).bytes().utf8_lossy()
    }))

    expect replies == List.filled(3, expected)
  })
}

// Telnet's option codes and a byte-order mark

test "a player can join after telnet's option codes or a byte-order mark" with scenarios {
  with_server(() => {
    codes = codec.from_hex("FFFB1FFFFB20FFFB18FFFB27FFFD01FFFB03FFFD03") else panic("bad hex")
    expect open_with("ann", concat([codes, "join ann porch\r\n"])).0 == """
      You're at the porch stall. Here now: ann.
      Type `start` when everyone's here. You can play alone. For rivals, type `regulars N`.

      """
    (told, _) = open_with("bob", concat([byte_order_mark, "join bob porch\n"]))
    expect told.starts_with("You're at the porch stall. Here now: ann, bob.\n")
  })
}

test "after an option code, a blank line is still ignored, and HTTP still refused" with scenarios {
  with_server(() => {
    expect open_with("cy", concat([option_code, "\n"])) == ("", false)
    expect send("cy", "join cy yard\n").starts_with("You're at the yard stall.")
    expect open_with("web", concat([option_code, "GET / HTTP/1.1\r\n"])) == (not_a_command, true)
  })
}

test "a first line is answered in the same way, whatever codes and mark come before it" (
  codes: List<(OptionVerb, OptionByte)>,
  mark_at: u8?,
) with scenarios {
  var parts = codes.first_items(70).map(((verb, option)) => concat([[u8(255), verb, option]]))
  if mark_at is some(at) { parts.insert(Int(at) % (parts.size + 1), byte_order_mark) }
  with_server(() => {
    for line in ["join ann\n", "JOIN ann porch\r\n", "join\n", "help\n", "\n", "\r\n", "EHLO x\n"] {
      plain = open_with("client", line)
      close("client")
      expect open_with("client", concat([parts.join([]), line])) == plain
      close("client")
    }
  })
}

test "an option code may end in any byte but a newline, even a carriage return" with scenarios {
  with_server(() => {
    for option in 0..=255 {
      expect open_with("client", [255, 253, u8(option), '\n'])
        == if option == '\n' { (not_a_command, true) } else { ("", false) }
      close("client")
    }
  })
}

test "nothing else is ignored, and nor is a code after the start of the first line" with scenarios {
  with_server(() => {
    for hex in ["FFFA03", "FFFF03", "FEFD03", "EFBB", "20FFFD03", "0AFFFD03", "0AEFBBBF"] {
      before = codec.from_hex(hex) else panic("bad hex")
      expect open_with(hex, concat([before, "join ann\n"])) == (not_a_command, true)
    }
  })
}

test "the codes and the mark count toward the line's 256 bytes" with scenarios {
  with_server(() => {
    line = concat([byte_order_mark, option_code, "quit".pad_end(250)])
    expect open_with("fits", concat([line, "\r\n"])) == ("Goodbye.\n", true)
    expect open_with("long", concat([line, " \r\n"])) == ("! That line is too long.\n", true)
  })
}

// Coming and going

test "players see who comes and goes at their own stall" with scenarios {
  with_server(() => {
    expect receive("ann").starts_with("Thumping for the Middle\n")
    join("ann")
    expect send("bob", "JOIN Bob\r\n").contains("Here now: ann, bob.")
    expect send("cy", "join cy porch\n").contains("You're at the porch stall. Here now: cy.")
    expect send("bob", "quit\n") == "Goodbye.\n"
    expect receive("ann") == "bob arrives.\nbob leaves.\n"
    expect receive("cy") == ""
  })
}

test "a dropped connection frees its name" with scenarios {
  with_server(() => {
    join("ann")
    expect send("other", "join ann\n").contains("! Somebody at that stall has that name.")
    close("ann")
    wait(1s)
    expect send("other", "join ann\n").contains("Here now: ann.")
  })
}

test "of seven who join at once, six get in" with scenarios {
  with_server(() => {
    replies = simulate(only: [], () => tasks.map_index(7, i => send("p{i}", "join p{i}\n")))
    expect replies.count(reply => reply.contains("You're at the market stall.")) == 6
    expect replies.count(reply => reply.contains("! That stall is full.")) == 1
  })
}

test "somebody who's turned away from a full stall can open another" with scenarios {
  with_server(() => {
    for i in 0..6 { _ = send("p{i}", "join p{i} porch\n") }
    _ = receive("zed")
    expect send("zed", "join zed porch\n")
      == "! That stall is full. Open another with `join NAME STALL`.\n"
    expect send("zed", "join p0 porch\n")
      == "! Somebody at that stall has that name. Try another.\n"
    expect send("zed", "join zed yard\n").starts_with("You're at the yard stall. Here now: zed.\n")
  })
}

test "somebody who's turned away from a busy stall can try again" with scenarios {
  with_server(() => {
    join("ann")
    var reply = ""
    for _ in 0..40 {
      reply = send("bob", "join bob\n")
      if reply.contains("! ") { break }
      close("bob")
    }

    expect reply.contains("! Too many have just come and gone at that stall.")
    wait(2s)
    expect send("bob", "join bob\n").contains("Here now: ann, bob.")
  })
}

test "a stranger who keeps coming and going can't put a shopper out of the round" with scenarios {
  set_time_limit(120s)
  with_server(() => {
    join("ann")
    _ = send("ann", "start\n")

    // Ann's client reads nothing for these few seconds.
    for _ in 0..2000 {
      _ = write_bytes("stranger", "join {"x".repeat(16)}\nquit\n", 2ms)
      close("stranger")
    }

    news = receive("ann")
    expect news.contains(" arrives.") and not news.contains("You fell too far behind.")
    expect send("ann", "buy a\n").starts_with("ann buys A.\n")
  })
}

test "a shopper who vanishes passes the turn, and their name doesn't unlock their secrets"
    with scenarios {
  with_server(() => {
    (first, second) = start_pair()
    _ = send(first, "thump a b\n")
    _ = send(second, "thump c d\n")
    close(first)
    expect receive(second) == "{first} leaves.\nYour turn: thump two melons, or buy one.\n"

    seen = send("impostor", "join {first}\noverhear 1\n")
    expect seen.contains("#1  A ? B") and not seen.contains("You want")
    expect seen.ends_with("! You aren't shopping in this round.\n")
  })
}

// Playing a round

test "everyone sees which pair was thumped, and can pay to overhear" with scenarios {
  with_server(() => {
    (first, second) = start_pair()
    answer = send(first, "thump a b\n").lines()[1]
    expect answer.ends_with(", so it's riper. You have 28 coins left.")
    expect receive(second)
      == "#1: {first} thumps A and B.\nYour turn: thump two melons, or buy one.\n"
    expect send(second, "overhear 1\n") == "{second} overhears #1.\n{answer.replace("28", "29")}\n"
    expect receive(first) == "{second} overhears #1.\n"
  })
}

test "a list has at most ten numbers, and a mistyped one costs nothing" with scenarios {
  with_server(() => {
    (first, second) = start_pair()
    thump_in_turn(first, second, 11)
    expect send(first, "help\n").contains("`overhear 6 2 4`")

    look = send(first, "look\n")
    expect send(first, "overhear 1 2 3 4 5 6 7 8 9 10 11\n")
      == "! That's more than ten. A list has 2 to 10 numbers, as in `overhear 6 2 4`.\n"
    expect send(first, "overhear 2 four\n") == "! Give a thump's number, as in `overhear 3`.\n"
    expect send(first, "look\n") == look and receive(second) == ""

    expect send(first, "overhear 1 2 3 4 5 6 7 8 9 10\n")
      .ends_with("That cost 5 coins. You have 13 coins left.\n")
    expect receive(second) == "{first} overhears #2, #4, #6, #8 and #10.\n"
  })
}

test "lists that are sent at once are each heard whole, and buy no time" with scenarios {
  with_server(() => {
    (first, second) = start_pair()
    thump_in_turn(first, second, 4)
    wait(80s)
    lists = [(first, "overhear 4 2\n"), (second, "overhear 1 3\n")]
    replies = simulate(only: [], () => tasks.map(lists, ((name, line)) => send(name, line)))
    for at, name in [first, second] {
      told = replies[at] + receive(name)
      expect told.contains("{first} overhears #4 and #2.\n")
      expect told.contains("{second} overhears #1 and #3.\n")
      expect told.count(" sounds deeper ") == 2
      expect told.contains("That cost 2 coins. You have 24 coins left.\n")
    }

    wait(6s)
    expect receive(second).starts_with("{first} takes too long, and misses a turn.\nYour turn")
  })
}

test "namesakes who play at once at two stalls each hear and pay for only their own thumps"
    with scenarios {
  with_server(() => {
    plays = [("porch", "thump a b\n"), ("yard", "thump c d\nthump e f\n")]
    _ = simulate(only: [], () => tasks.map(plays, ((stall, thumps)) => {
      send(stall, "join ann {stall}\nstart\n{thumps}")
    }))

    (porch, yard) = (send("porch", "look\n"), send("yard", "look\n"))
    expect porch.contains("ann has 28 coins") and porch.count("#") == 1
    expect yard.contains("ann has 26 coins") and yard.count("#") == 2
    expect porch.contains("#1  A > B") or porch.contains("#1  B > A")
    expect yard.contains("#1  C > D") or yard.contains("#1  D > C")
  })
}

test "two who reach for a melon at once don't both get it" with scenarios {
  with_server(() => {
    (first, second) = start_pair()
    replies = simulate(only: [], () => tasks.map([second, first], name => send(name, "buy c\n")))
    expect replies[0].count("! ") == 1
    expect send(first, "look\n").contains("  {first} bought C\n  {second} has 30 coins\n")
  })
}

test "a watcher can't make a move, or change the regulars" with scenarios {
  with_server(() => {
    join("ann")
    _ = send("ann", "start\n")
    join("bob")
    expect send("bob", "odds\nthump a a\noverhear 9\nbuy a\n")
      == "! You aren't shopping in this round.\n".repeat(4)
    expect send("bob", "regulars 1\n") == "! A round is under way.\n"
    expect send("bob", "regulars 6\n") == "! Give a number from 0 to 5, as in `regulars 2`.\n"
  })
}

test "a buyer can still see their odds and wish, but can't shop" with scenarios {
  with_server(() => {
    (first, second) = start_pair()
    wish = send(first, "look\n").lines().first_where(line => line.starts_with("You want rank "))
      else panic("no wish")
    _ = send(first, "buy a\n")
    _ = send(second, "thump b c\n")
    _ = receive(first)

    rows = send(first, "odds\n").lines()
    expect rows.size == 14 and rows[0] == "Rankings that fit what you've heard: 479,001,600"
    expect rows[13] == "    A     39,916,800    8.3%   13.3  sold"
    look = send(first, "look\n")
    expect look.contains("#1  B ? C") and look.contains(wish)
    expect send(first, "overhear 1\nbuy b\n") == "! You aren't shopping in this round.\n".repeat(2)
    expect send(second, "thump a a\n") == "! Thump two different melons.\n"
    expect send(second, "thump a b\n") == "! That melon has been sold.\n"
  })
}

// Regulars

test "a player calls in regulars, and sends them away" with scenarios {
  with_server(() => {
    expect send("ann", "regulars 2\n").ends_with("! Type `join NAME` first.\n")
    expect send("ann", "join ann\n").contains("`regulars N`")
    expect send("ann", "help\n").contains("  regulars N ")
    expect send("ann", "regulars 2\n") == "mabel arrives.\notis arrives.\n"
    expect send("ann", "look\n").contains("Here now: ann, mabel (regular), otis (regular).\n")
    expect send("ann", "regulars 1\n") == "otis leaves.\n"
    for count in ["", " 6", " -1", " two"] {
      expect send("ann", "regulars{count}\n")
        == "! Give a number from 0 to 5, as in `regulars 2`.\n"
    }

    expect send("ann", "look\n").contains("Here now: ann, mabel (regular).\n")
  })
}

test "regulars and people never share a name" with scenarios {
  with_server(() => {
    join("mabel")
    join("bob")
    expect send("bob", "regulars 5\n").starts_with("! ")
    expect send("bob", "regulars 2\n") == "otis arrives.\npearl arrives.\n"
    expect receive("mabel") == "bob arrives.\notis arrives.\npearl arrives.\n"
    expect send("other", "join Otis\n").contains("! Somebody at that stall has that name.")
  })
}

test "changing the regulars too often is refused as an arrival is" with scenarios {
  with_server(() => {
    join("ann")
    reply = send("ann", "regulars 1\nregulars 0\n".repeat(15))
    expect reply
      == "mabel arrives.\nmabel leaves.\n".repeat(14)
        + "mabel arrives.\n"
        + "! Too many have just come and gone at that stall. Try again in a moment.\n"
  })
}

test "of people who join while regulars are called, all get in and six are left" with scenarios {
  with_server(() => {
    join("ann")
    lines = [
      ("ann", "regulars 5\nregulars 4\nregulars 3\n"),
      ("bob", "join bob\n"),
      ("cy", "join cy\n"),
    ]
    replies = simulate(only: [], () => tasks.map(lines, ((name, line)) => send(name, line)))
    expect replies[1..].all(reply => reply.contains("You're at the market stall."))
    expect send("ann", "look\n").contains(", mabel (regular), otis (regular), pearl (regular).\n")
  })
}

// No melon can be sold by ann's second turn, since a regular keeps asking while any is untried.
test "the first round in README.md can be played as it's shown" with scenarios {
  with_server(() => {
    var thump_numbers = Set<Text>()
    for _ in 0..30 {
      _ = start_against(2)
      told = send("ann", "thump A B\n") + receive("ann")
      expect told.contains("You have 28 coins left.\n") and not told.contains(" buys ")
      expect told.ends_with("Your turn: thump two melons, or buy one.\n")
      thump_numbers.add(told.cut(':').0)

      expect send("ann", "overhear 2\n").contains(" sounds deeper than ")
      expect send("ann", "odds\n").starts_with("Rankings that fit what you've heard: ")
      results = send("ann", "buy A\n") + receive("ann")
      expect results.starts_with("ann buys A.\n") and results.ends_with("for another round.\n")
      close("ann")
    }

    expect thump_numbers.size == 3  // Ann has had each place in the order of play.
  })
}

test "one person among regulars has no time limit, and can overhear them" with scenarios {
  with_server(() => {
    expect not start_against(2).contains("seconds")
    wait(10m)
    expect send("ann", "regulars 0\n") == "! A round is under way.\n"

    // No single answer settles another pair.
    told = send("ann", "thump k l\n") + receive("ann")
    thump = told.lines()
        .first_where(line => line.contains(" thumps ") and not line.contains("K and L"))
      else panic("no regular thumped")
    answer = send("ann", "overhear {thump.cut(':').0}\n").lines()[1]
    expect answer.ends_with("so it's riper. You have 27 coins left.")

    join("bob")
    expect receive("ann") == "bob arrives.\nA turn may take 90 seconds.\n"
    wait(91s)
    expect receive("ann").starts_with("ann takes too long, and misses a turn.\n")

    close("ann")
    wait(5s)
    ranking = receive("bob").lines().first_where(line => line.ends_with("overripe"))
      else panic("no results")
    [riper, _, _, _, greener, ..] = answer.words().list() else panic("no answer")
    expect ranking.cut_text(greener.trim_suffix(",")).1?.contains(riper) == true
  })
}

test "once the only person has bought, the results come within five seconds" with scenarios {
  with_server(() => {
    _ = start_against(5)
    since = checkpoint()
    told = write_bytes_until("ann", "buy a\n", 5s, reply => reply.bytes().contains("another round"))
      .bytes()
      .utf8_lossy()
    expect checkpoint().at - since.at < 5000

    verdicts =
      told.lines().filter(line => line.contains(" wanted rank ")).map(line => line.words().list())
    expect Set.of(verdicts.map(words => "{words[3]}")).size == 6  // These are the wishes.
    expect Set.of(verdicts.map(words => "{words[6]}")).size == 6  // These are the melons.
    expect told.contains(" wins!\n") or told.contains("It's a tie: ")
    expect not told.contains(", but ")  // No verdict names a better melon.
  })
}

test "a stall closes with its regulars and its round when the last person leaves" with scenarios {
  with_server(() => {
    _ = start_against(3)
    _ = send("ann", "thump a b\nquit\n")
    expect send("again", "join ann\n").contains("Here now: ann.\nType `start`")
    expect receive("again") == ""
  })
}

// Time limits

test "a turn passes after 90 seconds, and a free thump doesn't buy time" with scenarios {
  with_server(() => {
    (first, second) = start_pair()
    _ = send(first, "thump a b\n")
    _ = send(second, "thump c d\n")
    wait(85s)
    expect send(first, "thump b a\n").ends_with("It's still your turn.\n")
    wait(6s)
    expect receive(second).starts_with("{first} takes too long, and misses a turn.\nYour turn")
  })
}

test "a round of silent shoppers ends by itself, and the next starts afresh" with scenarios {
  with_server(() => {
    _ = start_pair()
    for _ in 0..2 {
      wait(10m, jumps: 600)
      heard = receive("bob")
      expect heard.count("misses a turn.") == 4
      expect heard.count("is out of this round.") == 2
      expect heard.ends_with("Nobody wins.\nType `start` for another round.\n")
      _ = send("bob", "start\n")
    }
  })
}

test "the clock only runs while somebody else is at the stall" with scenarios {
  with_server(() => {
    join("ann")
    _ = send("ann", "start\n")
    wait(10m)
    expect receive("ann") == ""

    join("bob")
    expect receive("ann") == "bob arrives.\nA turn may take 90 seconds.\n"
    wait(91s)
    expect receive("ann").contains("misses a turn.")

    close("bob")
    wait(10m)
    expect receive("ann") == "bob leaves.\n"
  })
}

test "five silent minutes end a connection that hasn't joined" with scenarios {
  with_server(() => {
    expect receive("ann").starts_with("Thumping for the Middle\n")
    wait(5m - 3s)
    expect receive("ann") == ""
    reply = write_bytes_until("ann", "", 3s, so_far => so_far.is_closed())
    expect reply.bytes().utf8_lossy() == "You've been quiet for too long. Goodbye.\n"
    expect reply.is_closed()
  })
}

test "help ends by saying how a round can be lost, and that's what happens" with scenarios {
  with_server(() => {
    ending = """
      You score 100 for your exact rank, or 30 if you're one off, plus your coins.
      Three silent hours end your connection. If it ends before you buy, you score nothing.

      """
    expect send("ann", "help\n").ends_with(ending)
    join("ann")
    expect send("ann", "start\nhelp\n").ends_with(ending)

    wait(3h - 1m)
    expect receive("ann") == ""
    join("bob")
    wait(1m)
    expect receive("ann").ends_with("You've been quiet for too long. Goodbye.\n")
    expect receive("bob").contains(", and went home with nothing.\n")
  })
}

// Starting and stopping the server

test "the server doesn't start without an address, or on a port that's in use" with scenarios {
  with_server(() => {
    no_address = scenarios.run_command("")
    expect no_address.exit_code == 2 and no_address.stderr.contains("--listen is needed")
    same_port = scenarios.run_command("--listen 127.0.0.1:8090")
    expect same_port.exit_code == 1 and same_port.stdout == ""
  })
}

test "a shutdown doesn't wait for an idle player" with scenarios {
  with_server(() => {
    join("ann")
    since = checkpoint()
    send_sigterm()
    expect since.exit_codes() == [0]
    elapsed_ms = checkpoint().at - since.at
    expect elapsed_ms < 1000
  })
}

test "a shutdown says goodbye to everyone, whether or not they've joined" with scenarios {
  with_server(() => {
    join("ann")
    _ = (send("ann", "start\n"), receive("stranger"))
    send_sigterm()
    for name in ["ann", "stranger"] {
      reply = write_bytes_until(name, "", 1s, so_far => so_far.is_closed())
      expect reply.bytes().utf8_lossy() == "The market is closing. Goodbye.\n"
      expect reply.is_closed()
    }
  })
}
