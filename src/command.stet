// Reads the lines that players type.
import ./melons { Melon }
import ./refusal { Refusal }

pub const max_name_size = 16

// A player's or a stall's name. Others see it, so it can't hold anything that passes for a message.
pub type Name = Text where is_name(it)

const default_stall: Name = "market"

pub const max_regulars = 5

pub type RegularCount = Int where 0 <= it <= max_regulars

pub const max_list_size = 10

pub type ThumpNumbers = List<Int> where 2 <= it.size <= max_list_size

pub type Command = join(name: Name, stall: Name) | act(Action) | help | quit

// What anyone at a stall can do.
pub type Action = start | look | regulars(RegularCount) | play(Move)

// What only a shopper in the round can do.
pub type Move =
  | odds
  | thump(Melon, Melon)
  | overhear(Int)
  | overhear_list(ThumpNumbers)
  | buy(Melon)

fn is_name(word: Str) -> Bool {
  1 <= word.size <= max_name_size and word.bytes.all(byte => byte is 'a'..='z' | '0'..='9')
}

const byte_order_mark: List<u8> = [0xEF, 0xBB, 0xBF]

// Some clients begin their first line with telnet's option codes, a byte-order mark, or both.
pub fn skip_preamble(line: [u8]) -> [u8] {
  rest = skip_option_codes(line)
  skip_option_codes(rest.strip_prefix(byte_order_mark) else rest)
}

fn skip_option_codes(line: [u8]) -> [u8] {
  var rest = line
  while rest is [255, 251..=254, _, ..] { rest = rest[3..] }
  rest
}

// Capitals and extra spaces make no difference.
pub fn parse(line: Str) -> Command fails Refusal {
  lowered = line.lower_ascii()
  words = lowered.words().list()
  match words {
    ["join", name] => :join(parse_name(name), default_stall)
    ["join", name, stall] => :join(parse_name(name), parse_name(stall))
    ["join", ..] => fail Refusal.bad_join
    ["start"] => :act(:start)
    ["look"] => :act(:look)
    ["regulars", word] => :act(:regulars(parse_regular_count(word) else fail Refusal.bad_regulars))
    ["regulars", ..] => fail Refusal.bad_regulars
    ["odds"] => :act(:play(:odds))
    ["thump", first, second] if parse_melon(first) is some(a) and parse_melon(second) is some(b) =>
      :act(:play(:thump(a, b)))
    ["thump", ..] => fail Refusal.bad_thump
    ["overhear"] => fail Refusal.bad_overhear
    ["overhear", word] => :act(:play(:overhear(parse_thump_number(word))))
    ["overhear", ..] => :act(:play(:overhear_list(parse_thump_numbers(words[1..]))))
    ["buy", word] if parse_melon(word) is some(melon) => :act(:play(:buy(melon)))
    ["buy", ..] => fail Refusal.bad_buy
    ["help"] => :help
    ["quit"] => :quit
    else => fail Refusal.unknown
  }
}

fn parse_name(word: Str) -> Name { Name.of(word) else fail Refusal.bad_join }

fn parse_regular_count(word: Str) -> RegularCount? { RegularCount.of(try word.to_int()) }

fn parse_thump_number(word: Str) -> Int {
  word.trim_prefix("#").to_int() else fail Refusal.bad_overhear
}

fn parse_thump_numbers(words: [Str]) -> ThumpNumbers {
  if words.size > max_list_size { fail Refusal.long_list }
  words.map(word => parse_thump_number(word))
}

fn parse_melon(word: Str) -> Melon? {
  [byte] = word.bytes else return none
  Melon.of(Int(byte) - 'a')
}

expect parse("join ann") == :join("ann", "market")
expect parse("  JOIN  Ann\tPorch2 ") == :join("ann", "porch2")
expect parse("join") fails :bad_join
expect parse("join a.b") fails :bad_join
expect parse("join {"a".repeat(17)}") fails :bad_join
expect parse("dance") fails :unknown
expect parse("Regulars 0") == :act(:regulars(0))
expect parse("regulars 5") == :act(:regulars(5))
expect parse("regulars {each("", "6", "-1", "two", "1 2")}") fails :bad_regulars
expect parse("thump a L") == :act(:play(:thump(0, 11)))
expect parse(each("thump a", "thump a m", "thump a b c")) fails :bad_thump
expect parse(each("overhear 3", "overhear #3")) == :act(:play(:overhear(3)))
expect parse("overhear 99999999999999999999") fails :bad_overhear
expect parse("overhear 6 #2  4") == :act(:play(:overhear_list([6, 2, 4])))
expect parse("overhear {each("", "2 four", "# 2", "2 ##4", "2, 4")}") fails :bad_overhear
expect parse("overhear{" 1".repeat(10)}") == :act(:play(:overhear_list(List.filled(10, 1))))
expect parse("overhear{" 1".repeat(11)}") fails :long_list
expect parse(each("buy", "buy 1", "buy ab", "buy é")) fails :bad_buy
