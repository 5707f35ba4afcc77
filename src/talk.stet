// Handles one connection: first at the gate, until the player joins a stall, and then at the stall.
import net
import tasks
import server/listener
import ./command
import ./market { Place }
import ./pace { Pace }
import ./refusal { Refusal }
import ./view

const max_line_size = 256

// A player may only listen for a long while, as they wait for the others to finish a round.
const stall_idle_timeout = 3h

pub const options: listener.Options = listener.Options {
  idle_timeout: 5m,
  shutdown_timeout: 4s,
  queues_new_callers: false,  // A flood keeps the server busy, so that queue would never move.
  files_per_connection: 0,
  memory_per_connection: 160 << 10,  // A full outbox that's being sent, and another that's filling.
  limits: tasks.Limits { cpu: :per_slice(10s), memory: 4 << 20 },
}

pub fn handle_connection(edit connection: listener.Connection) {
  connection.send("{view.greeting}\n")
  var pace = Pace()
  place = wait_at_gate(edit connection, edit pace) else return
  connection.idle_timeout = stall_idle_timeout
  visit_stall(edit connection, edit pace, place)
}

// Returns none if the connection should end instead.
fn wait_at_gate(edit connection: listener.Connection, edit pace: Pace) -> Place? {
  var is_first = true
  loop {
    connection.mark_idle()
    line = read_line_at_gate(edit connection, is_first)
    is_first = false
    pace.wait_for_turn(edit connection)
    if line.is_blank() { continue }
    request = command.parse(line) catch mistake {
      // This client may be speaking some other protocol.
      if mistake is :unknown {
        refuse(edit connection, :unknown_at_gate)
        return none
      }

      refuse(edit connection, mistake)
      continue
    }

    match request {
      :join(name, stall) => {
        return market.join(stall, name) catch reason {
          refuse(edit connection, reason)
          continue
        }
      }
      :act(_) => refuse(edit connection, :not_joined)
      :help => connection.send("{view.help}\n")
      :quit => {
        connection.send("{view.goodbye}\n")
        return none
      }
    }
  }
}

fn read_line_at_gate(edit connection: listener.Connection, is_first: Bool) -> Text {
  var line = connection.read_line(max_line_size)
  if not is_first { return line.utf8_lossy() }

  // This may be an option code's last byte. If it isn't, it's read as a space.
  if connection.had_crlf { line.push('\r') }
  command.skip_preamble(line).utf8_lossy()
}

// No slip of the fingers ends the connection here, since that would cost the player their round.
fn visit_stall(edit connection: listener.Connection, edit pace: Pace, place: Place) {
  loop {
    outbox = place.take_outbox()
    connection.send(outbox.text)
    if outbox.is_last { return }

    connection.mark_idle()
    line = read_line_or_news(edit connection, edit pace, place) else continue
    if line.is_blank() { continue }
    request = command.parse(line) catch mistake {
      refuse(edit connection, mistake)
      continue
    }

    match request {
      :join(_, _) => refuse(edit connection, :already_joined)
      :act(action) => place.act(action) catch reason { refuse(edit connection, reason) }
      :help => connection.send("{view.help}\n")
      :quit => return connection.send("{view.goodbye}\n")
    }
  }
}

// Returns none if there's something to send first, or if the line was too long.
fn read_line_or_news(edit connection: listener.Connection, edit pace: Pace, place: Place) -> Text? {
  line = connection.read_line_or(
    max_line_size,
    place.changes(),
    () => place.has_output(),
  ) catch :too_long {
    connection.skip_line()
    pace.wait_for_turn(edit connection)
    refuse(edit connection, :long_line)
    return none
  }

  text = (try line).utf8_lossy()
  pace.wait_for_turn(edit connection)
  text
}

fn refuse(edit connection: listener.Connection, reason: Refusal) {
  connection.send("{view.refusal(reason)}\n")
}

// The listener calls this whenever a connection ends, unless handle_connection returned normally.
pub fn send_goodbye(socket: net.Conn, reason: listener.EndReason) {
  match reason {
    :full => _ = Net.write(socket, "{view.market_full}\n")
    :draining => _ = Net.write(socket, "{view.market_closing}\n")
    :idle => _ = Net.write(socket, "{view.too_quiet}\n")
    :too_long => _ = Net.write(socket, "{view.refusal(:long_line)}\n")
    :stopped(_) | :closed | :aborted => {}
  }
}
