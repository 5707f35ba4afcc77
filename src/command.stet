// Reads the lines that players type.

const max_name_size = 16

// A player's or a stall's name. Others see it, so it can't hold anything that passes for a message.
pub type Name = Text where is_name(it)

const default_stall: Name = "market"

pub type Command = join(name: Name, stall: Name) | help | quit

pub table Mistake | advice: Str {
  unknown         | "That isn't a command. `help` lists them."
  bad_join        | "Type `join NAME` or `join NAME STALL`. A name is 1 to 16 letters or digits."
}

fn is_name(word: Str) -> Bool {
  1 <= word.size <= max_name_size and word.bytes.all(byte => byte is 'a'..='z' | '0'..='9')
}

// Capitals and extra spaces make no difference.
pub fn parse(line: Str) -> Command fails Mistake {
  lowered = line.lower_ascii()
  match lowered.words().list() {
    ["join", name] => :join(parse_name(name), default_stall)
    ["join", name, stall] => :join(parse_name(name), parse_name(stall))
    ["join", ..] => fail Mistake.bad_join
    ["help"] => :help
    ["quit"] => :quit
    else => fail Mistake.unknown
  }
}

fn parse_name(word: Str) -> Name { Name.of(word) else fail Mistake.bad_join }

expect parse("join ann") == :join("ann", "market")
expect parse("  JOIN  Ann\tPorch2 ") == :join("ann", "porch2")
expect parse("join") fails :bad_join
expect parse("join a.b") fails :bad_join
expect parse("join {"a".repeat(17)}") fails :bad_join
expect parse("dance") fails :unknown
