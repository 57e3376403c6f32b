// Handles one connection: it reads each line, and sends the reply.
import error
import net
import tasks
import server/listener
import ./dialogue
import ./modes { Mode }
import ./protocol
import ./refusal { Refusal }

const max_line_size = 8_192

// These are written ahead of time, since the server may have no memory to spare when they're sent.
const busy_goodbye: Text = "{Refusal.busy.reply()}\n"
const too_long_goodbye: Text = "{Refusal.line_too_long(max_line_size).reply()}\n"

pub const options: listener.Options = listener.Options {
  idle_timeout: 4h,  // She may rehearse for a long while between two lines.
  request_read_timeout: 5m,
  memory_per_connection: 24 << 20,  // The most is for listing 1,000 of the longest steps.
  shutdown_timeout: 4s,
}

pub fn handle_connection(edit connection: listener.Connection) {
  connection.send("OK Tap Phrase Notebook. Type help for the commands.\n")
  var mode = Mode.browsing, is_first_line = true
  loop {
    connection.mark_idle()  // A shutdown doesn't wait for a connection that is between requests.
    line = next_line(edit connection)
    if line.is_blank() { continue }

    reply = answer(edit mode, line, is_first_line)
    connection.send(reply.text.value)
    if reply.is_last { return }
    is_first_line = false
  }
}

// A line with no newline isn't run, since it may be only part of one, as `erase verse` is of
// `erase verse-2`.
fn next_line(edit connection: listener.Connection) -> Text {
  line = connection.read_line(max_line_size) catch reason {
    if reason is :closed | :idle | :draining and not connection.buffered().trim().is_empty() {
      connection.send("{Refusal.unfinished_line.reply()}\n")
      connection.flush()
      connection.mark_idle()  // Otherwise the reply would count as cut off, and be lost in a reset.
    }

    fail reason
  }

  line.utf8_lossy()
}

// The text is frozen, so that the connection's own task needs no room for a copy of a long listing.
type Reply { text: Frozen<Text>, is_last: Bool }

fn Reply.new(text: Str, is_last: Bool = false) -> Reply {
  Reply { text: Frozen.of("{text}\n"), is_last }
}

fn answer(edit mode: Mode, line: Str, is_first_line: Bool) -> Reply {
  claim if carry_out never returned _ { mode == (old mode).after_refusal(protocol.opener(line)) }

  carry_out(edit mode, line) catch e {
    mode = mode.after_refusal(protocol.opener(line))
    refusal: Refusal = match e {
      Refusal(given) => given
      error.Error(failure) => {
        Log.line("couldn't save a change: {failure}")
        :may_be_unsaved
      }
      tasks.StopReport(stop) => {
        if stop.reason is not :memory { fail listener.EndReason.stopped(stop.reason) }
        if stop.had_side_effect { :may_be_unsaved } else { :memory_is_full }
      }
    }

    // A client that opens with something else may be speaking another protocol, so its later
    // lines mustn't run. After that, an unknown word is only a typing slip.
    Reply(refusal.reply(), is_last: is_first_line and refusal is :unknown_command)
  }
}

// A task that runs out of memory is stopped. Each line has its own, so the connection outlives it.
fn carry_out(edit mode: Mode, line: Str) -> Reply {
  claim if fails { mode == old mode }
  claim if succeeds { dialogue.respond returned _ }

  (next_mode, reply) = tasks.isolated(() => {
    var draft = copy mode
    command = protocol.parse(line)
    text = dialogue.respond(edit draft, command)
    (draft, Reply(text, is_last: command is :quit))
  })

  mode = next_mode
  reply
}

// The listener calls this whenever a connection ends, unless handle_connection returned normally.
pub fn send_goodbye(socket: net.Conn, reason: listener.EndReason) {
  match reason {
    :full => _ = Net.write(socket, busy_goodbye)
    :too_long => _ = Net.write(socket, too_long_goodbye)
    :draining | :idle | :stopped(_) | :closed | :aborted => {}
  }
}
