// Handles one connection: it passes each line to the park, and sends what's in its outbox.
import net
import rate_limit
import shared_state
import tasks
import server/listener
import ./commands { Refused }
import ./park { Shared }
import ./party { ClientId }

const max_line_size = 512
const greeting = "Before the Rain. Type: join PICNIC NAME (or: help)\n"

// How long a client that isn't at a picnic may stay silent.
const gate_timeout = 10m

// A faster client is slowed to this, so that it can't hog the core or flood its friends' outboxes.
const line_pace = rate_limit.BucketLimit { n: 10, per: 1s, burst: 40 }

pub const options: listener.Options = listener.Options {
  idle_timeout: gate_timeout,
  shutdown_timeout: 4s,
  files_per_connection: 0,
  memory_per_connection: 128 << 10,
  limits: tasks.Limits { cpu: :per_slice(10s), memory: 8 << 20 },
}

// However the connection ends, even in a panic, its Visit is dropped, and that runs the cleanup.
unique type Visit { client: ClientId } cleanup disconnect(client)

fn disconnect(client: ClientId) {
  shared_state.change(Shared, (state, tx) => state.disconnect(edit tx, client))
}

pub fn handle_connection(edit connection: listener.Connection) {
  visit = Visit { client: shared_state.change(Shared, (state, _) => state.connect()) }
  var allowance = rate_limit.Bucket.full(line_pace, Clock.monotonic())
  connection.send(greeting)
  loop {
    outbox = shared_state.change(Shared, (state, _) => state.take_outbox(visit.client))
    connection.send(outbox.text)
    if outbox.is_last { return }

    // A guest may wait a long time for friends. TCP keepalive drops one whose machine has gone.
    is_guest = shared_state.read(Shared, state => state.is_at_picnic(visit.client))
    connection.idle_timeout = if is_guest { forever } else { gate_timeout }
    connection.mark_idle()
    line = connection.read_line_or(
      max_line_size,
      park.output_for(visit.client),
      () => shared_state.read(Shared, state => state.has_output(visit.client)),
    ) else continue

    while allowance.try_take(line_pace, Clock.monotonic()) is :wait(delay) {
      connection.flush()
      if tasks.sleep(delay) is not :woke { return }
    }

    handle_line(visit.client, line.utf8_lossy())
  }
}

fn handle_line(client: ClientId, line: Str) {
  if line.is_blank() { return }
  {
    command = commands.parse(line)
    shared_state.change(Shared, (state, tx) => state.run(edit tx, client, command))
  } catch refused {
    shared_state.change(Shared, (state, tx) => state.tell(edit tx, client, "Sorry. {refused.why}"))
  }
}

// The listener calls this whenever a connection ends, unless handle_connection returned normally.
pub fn send_goodbye(socket: net.Conn, reason: listener.EndReason) {
  match reason {
    :full => _ = Net.write(socket, "The park is full. Try again later.\n")
    :draining => _ = Net.write(socket, "The park is closing. Goodbye.\n")
    :too_long => _ = Net.write(socket, "That line was too long. Goodbye.\n")
    :idle => _ = Net.write(socket, "You were silent for too long. Goodbye.\n")
    :stopped(_) | :closed | :aborted => {}
  }
}
