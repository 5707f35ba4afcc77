// The words for all that happens outside a round: the greeting, help, company and goodbyes.
part of view

pub const greeting = """
  Thumping for the Middle
  Type `join NAME` to play, `join NAME STALL` to meet friends, or `help`.
  """

pub const help = """
  Melons A to L are secretly ranked from 1 (green) to 12 (overripe), and a
  riper one sounds deeper. Each shopper wants a different rank from 4 to 9.
    join NAME [STALL]  walk up to a stall
    regulars N         have 0 to {max_regulars} rivals whom the server plays (between rounds)
    start              begin a round with everyone at the stall
    thump A B          hear which sounds deeper ({thump_price} coins, and your turn)
    overhear N         hear thump number N, at any time ({overhearing_price} coin)
    overhear N N ...   hear up to {max_list_size} at once, as in `overhear 6 2 4` ({overhearing_price} coin each)
    buy A              take a melon on your turn, and stop shopping
    look               see the melons, the shoppers and the thumps
    odds               see each melon's chance, and its worth (average prize)
    help               show this
    quit               go home
  A comparison that follows from what you've heard is free.
  You score {exact_prize} for your exact rank, or {near_prize} if you're one off, plus your coins.
  Three silent hours end your connection. If it ends before you buy, you score nothing.
  """

pub const hint =
  "Type `start` when everyone's here. You can play alone. For rivals, type `regulars N`."

pub fn roll_call(stall_name: Str, people: [Text], regulars: [Text]) -> Text {
  present = people + regulars.map(name => "{name} (regular)")
  "You're at the {stall_name} stall. Here now: {present.join(", ")}."
}

pub fn arrival(name: Str) -> Text { "{name} arrives." }

pub fn arrivals(names: [Name]) -> Text { names.map(name => arrival(name)).join("\n") }

pub fn departure(name: Str) -> Text { "{name} leaves." }

pub fn departures(names: [Text]) -> Text { names.map(name => departure(name)).join("\n") }

pub fn same_regulars(count: Int) -> Text {
  "The stall already has {count.with_noun("regular", "regulars")}."
}

// The last line that a connection is sent.
pub const goodbye = "Goodbye."
pub const market_full = "The market is full. Try again later."
pub const market_closing = "The market is closing. Goodbye."
pub const too_quiet = "You've been quiet for too long. Goodbye."
pub const too_far_behind = "You fell too far behind. Goodbye."
