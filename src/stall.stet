// One stall: who is there, and what each of them is told.
import ./command { Name }

const max_visitors = 6
const max_outbox_size = 64 << 10  // A client that falls further behind than this is disconnected.

// What a visitor has yet to be sent. If `is_last` is set, their connection ends after that.
pub data Outbox { text: Text = "", is_last: Bool = false }

type Visitor { name: Name, outbox: Outbox = Outbox {} }

pub type Stall { name: Name, visitors: List<Visitor> = [] }

pub table TurnedAway | advice: Str {
  name_taken         | "Somebody at that stall has that name. Try another."
  stall_full         | "That stall is full. Open another with `join NAME STALL`."
}

pub fn Stall.new(name: Name) -> Stall { Stall { name } }

pub fn Stall.is_deserted(self) -> Bool { @visitors.is_empty() }

pub fn Stall.join(edit self, name: Name) fails TurnedAway {
  if @visitors.any(visitor => visitor.name == name) { fail TurnedAway.name_taken }
  if @visitors.size >= max_visitors { fail TurnedAway.stall_full }

  @announce("{name} arrives.")
  @visitors.push(Visitor { name })
  names = @visitors.map(visitor => "{visitor.name}").join(", ")
  @tell(name, "You're at the {@name} stall. Here now: {names}.")
}

pub fn Stall.leave(edit self, name: Str) {
  @visitors.retain(visitor => visitor.name != name)
  @announce("{name} leaves.")
}

pub fn Stall.has_output(self, name: Str) -> Bool { @visitor(name).outbox.text != "" }

pub fn Stall.take_outbox(edit self, name: Str) -> Outbox {
  replace(edit @visitor(name).outbox, Outbox {})
}

fn Stall.visitor(self, name: Str) -> edit Visitor {
  @visitors.first_where(visitor => visitor.name == name)
    else panic("a visitor stays till they leave")
}

fn Stall.tell(edit self, name: Str, text: Str) { @visitor(name).outbox.add(text) }

fn Stall.announce(edit self, text: Str) {
  for edit visitor in @visitors { visitor.outbox.add(text) }
}

fn Outbox.add(edit self, text: Str) {
  if @is_last { return }
  @is_last = @text.size + text.size > max_outbox_size
  @text.add(if @is_last { "You fell too far behind. Goodbye.\n" } else { "{text}\n" })
}
