// Handles one connection. Its player is at the gate until they join a stall, and then has a place.
import net
import tasks
import server/listener
import ./command
import ./market { Place }
import ./pace { Pace }
import ./refusal { Refusal }
import ./view

const max_line_size = 256

// A player may only listen for a long while, as they wait for the others to finish a round.
const stall_idle_timeout = 3h

pub const options: listener.Options = listener.Options {
  idle_timeout: 5m,
  shutdown_timeout: 4s,
  queues_new_callers: false,  // A flood keeps the server busy, so that queue would never move.
  files_per_connection: 0,
  memory_per_connection: 160 << 10,  // A full outbox that's being sent, and another that's filling.
  limits: tasks.Limits { cpu: :per_slice(10s), memory: 4 << 20 },
}

type Line = whole(Text) | too_long

// Whatever the stall itself has to say comes through the player's outbox instead.
type Reply = nothing | say(Text) | hang_up(Text)

pub fn handle_connection(edit connection: listener.Connection) {
  connection.send("{view.greeting}\n")
  var pace = Pace(), place: Place? = none
  var line = read_first_line(edit connection)
  loop {
    pace.throttle(edit connection)
    reply = obey(edit place, line) catch reason { refuse(reason, is_at_gate: place is none) }
    match reply {
      :nothing => {}
      :say(text) => connection.send("{text}\n")
      :hang_up(text) => return connection.send("{text}\n")
    }

    line = if place is some(joined) {
      read_at_stall(edit connection, joined) else return
    } else {
      :whole(read_at_gate(edit connection).utf8_lossy())
    }
  }
}

fn obey(edit place: Place?, line: Line) -> Reply fails Refusal {
  :whole(text) = line else fail Refusal.long_line
  if text.is_blank() { return :nothing }
  match command.parse(text) {
    :help => return :say(view.help)
    :quit => return :hang_up(view.goodbye)
    :join(name, stall) if place is none => place = market.join(stall, name)
    :join(_, _) => fail Refusal.already_joined
    :act(action) if place is some(joined) => joined.act(action)
    :act(_) => fail Refusal.not_joined
  }

  :nothing
}

// A client who sends nonsense at the gate may be speaking some other protocol. At a stall, no slip
// of the fingers ends the connection, since that would cost the player their round.
fn refuse(reason: Refusal, is_at_gate: Bool) -> Reply {
  if is_at_gate and reason is :unknown { return :hang_up(view.refusal(:unknown_at_gate)) }
  :say(view.refusal(reason))
}

fn read_first_line(edit connection: listener.Connection) -> Line {
  var bytes = read_at_gate(edit connection)

  // This may be an option code's last byte. If it isn't, it's read as a space.
  if connection.had_crlf { bytes.push('\r') }
  :whole(command.skip_preamble(bytes).utf8_lossy())
}

// A line that's too long ends the connection, by way of `send_goodbye`.
fn read_at_gate(edit connection: listener.Connection) -> List<u8> {
  connection.mark_idle()
  connection.read_line(max_line_size)
}

// Sends the stall's news until a line arrives. Returns none if the player is too far behind.
fn read_at_stall(edit connection: listener.Connection, place: Place) -> Line? {
  connection.idle_timeout = stall_idle_timeout
  loop {
    outbox = place.take_outbox()
    connection.send(outbox.text)
    if outbox.is_last { return none }

    connection.mark_idle()
    line = connection.read_line_or(
      max_line_size,
      place.changes(),
      () => place.has_output(),
    ) catch :too_long {
      connection.skip_line()
      return :too_long
    }

    if line is some(bytes) { return :whole(bytes.utf8_lossy()) }
  }
}

// The listener calls this whenever a connection ends, unless handle_connection returned normally.
pub fn send_goodbye(socket: net.Conn, reason: listener.EndReason) {
  match reason {
    :full => _ = Net.write(socket, "{view.market_full}\n")
    :draining => _ = Net.write(socket, "{view.market_closing}\n")
    :idle => _ = Net.write(socket, "{view.too_quiet}\n")
    :too_long => _ = Net.write(socket, "{view.refusal(:long_line)}\n")
    :stopped(_) | :closed | :aborted => {}
  }
}
