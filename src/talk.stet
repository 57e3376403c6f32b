// Handles one connection: it reads each line, and sends the reply.
import error
import net
import tasks
import server/listener
import ./dialogue
import ./modes { Mode }
import ./protocol
import ./refusal { Refusal }

const max_line_size = 8_192

// These are written ahead of time, since the server may have no memory to spare when they're sent.
const busy_goodbye: Text = "{Refusal.busy.reply()}\n"
const too_long_goodbye: Text = "{Refusal.line_too_long(max_line_size).reply()}\n"

pub const options: listener.Options = listener.Options {
  idle_timeout: 4h,  // She may rehearse for a long while between two lines.
  request_read_timeout: 5m,
  memory_per_connection: 24 << 20,  // The most is for listing 1,000 of the longest steps.
  shutdown_timeout: 4s,
}

pub fn handle_connection(edit connection: listener.Connection) {
  connection.send("OK Tap Phrase Notebook. Type help for the commands.\n")
  var mode = Mode.browsing, is_first_line = true
  loop {
    connection.mark_idle()  // A shutdown doesn't wait for a connection that is between requests.
    line = next_line(edit connection)
    if line.is_blank() { continue }

    reply = handle_line(edit mode, line, is_first_line)
    connection.send(reply.text.value)
    if reply.is_last { return }
    is_first_line = false
  }
}

// A line with no newline isn't run, since it may be only part of one, as `erase verse` is of
// `erase verse-2`.
fn next_line(edit connection: listener.Connection) -> Text {
  line = connection.read_line(max_line_size) catch reason {
    if reason is :closed | :idle | :draining and not connection.buffered().trim().is_empty() {
      connection.send("{Refusal.unfinished_line.reply()}\n")
      connection.flush()
      connection.mark_idle()  // Otherwise the reply would count as cut off, and be lost in a reset.
    }

    fail reason
  }

  line.utf8_lossy()
}

// The text is frozen, so that the connection's own task needs no room for a copy of a long listing.
type Reply { text: Frozen<Text>, is_last: Bool }

fn Reply.new(text: Str, is_last: Bool = false) -> Reply {
  Reply { text: Frozen.of("{text}\n"), is_last }
}

// Runs a line and moves her on to the mode that it leaves, whether it's accepted or refused.
fn handle_line(edit mode: Mode, line: Str, is_first_line: Bool) -> Reply {
  claim if run_isolated never returned _ { mode == (old mode).after_refusal(protocol.opener(line)) }

  (next_mode, reply) = run_isolated(mode, line) catch e {
    mode = mode.after_refusal(protocol.opener(line))
    match e {
      // A client that opens with something else may be speaking another protocol, so its later
      // lines mustn't run. After that, an unknown word is only a typing slip.
      Refusal(refusal) =>
        return Reply(refusal.reply(), is_last: is_first_line and refusal is :unknown_command)
      listener.EndReason(reason) => fail reason
    }
  }

  mode = next_mode
  reply
}

// Runs a line on a copy of the mode, in a task of its own, so that running out of memory stops only
// that task. Any failure that the connection can outlive becomes a Refusal.
fn run_isolated(mode: Mode, line: Str) -> (Mode, Reply) {
  claim if succeeds { dialogue.run_command returned _ }

  tasks.isolated(() => {
    var draft = copy mode
    command = protocol.parse(line)
    text = dialogue.run_command(edit draft, command)
    (draft, Reply(text, is_last: command is :quit))
  }) catch e {
    match e {
      Refusal(refusal) => fail refusal
      error.Error(failure) => {
        Log.line("couldn't save a change: {failure}")
        fail Refusal.may_be_unsaved
      }
      tasks.StopReport(stop) => fail refusal_for_stop(stop)
    }
  }
}

// Any stop but a lack of memory ends the connection.
fn refusal_for_stop(stop: tasks.StopReport) -> Refusal {
  if stop.reason is not :memory { fail listener.EndReason.stopped(stop.reason) }
  if stop.had_side_effect { :may_be_unsaved } else { :memory_is_full }
}

// The listener calls this whenever a connection ends, unless handle_connection returned normally.
pub fn send_goodbye(socket: net.Conn, reason: listener.EndReason) {
  match reason {
    :full => _ = Net.write(socket, busy_goodbye)
    :too_long => _ = Net.write(socket, too_long_goodbye)
    :draining | :idle | :stopped(_) | :closed | :aborted => {}
  }
}
