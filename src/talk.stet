// Handles one connection: it reads each request, and sends the replies.
import json
import net
import tasks
import server/listener
import ./job { Job }
import ./lexicon { Lexicon }
import ./protocol { Refusal, Reply, Request, Tap, max_line_size }

pub const options: listener.Options = listener.Options {
  idle_timeout: 30m,  // A learner may spend a long time on one page.
  read_timeout: 60s,
  shutdown_timeout: 4s,
  files_per_connection: 0,
  limits: tasks.Limits { cpu: :per_slice(10s), memory: 64 << 20 },
}

pub fn handle_connection(edit connection: listener.Connection, lexicon: Lexicon) {
  loop {
    connection.mark_idle()  // A shutdown doesn't wait for a connection that is between requests.
    line = connection.read_line(max_line_size)

    // A bad line closes the connection, since the client may be speaking some other protocol.
    request = json.decode_strict<Request>(line) catch e {
      return connection.send(Reply.error(Refusal { code: :bad_request, message: "{e}" }).line())
    }

    match request {
      :tap(tap) => answer_tap(edit connection, lexicon, tap)
    }
  }
}

fn answer_tap(edit connection: listener.Connection, lexicon: Lexicon, tap: Tap) {
  var job = Job.for_tap(lexicon, tap)
  loop {
    reply = job.next_reply(lexicon)
    connection.send(reply.line())
    if reply is :done(_) { return }
  }
}

// The listener calls this whenever a connection ends, unless handle_connection returned normally.
pub fn send_goodbye(socket: net.Conn, reason: listener.EndReason) {
  refusal = match reason {
    :full => Refusal { code: :full, message: "the server is full" }
    :draining => Refusal { code: :shutting_down, message: "the server is shutting down" }
    :too_long => Refusal { code: :too_long, message: "a line is over {max_line_size} bytes" }
    :idle | :stopped(_) | :closed | :aborted => return
  }

  _ = Net.write(socket, Reply.error(refusal).line())
}
