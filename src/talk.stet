// Handles one connection. A tap is answered as soon as it's read. A page is answered in small
// batches, and only while there's no request to read.
import json
import net
import sockets
import tasks
import server/config
import server/listener { Connection }
import ./backlog { Backlog, max_waiting_bytes }
import ./job { Job }
import ./lexicon { Lexicon }
import ./protocol { Batch, Refusal, Request, max_line_size }

// The system would otherwise queue megabytes of a page for a slow app, ahead of a tap's answer.
const max_unsent_bytes = 8 << 10

const never_woken = tasks.Notify.new()

pub const options: listener.Options = listener.Options {
  idle_timeout: 30m,  // A learner may spend a long time on one page.
  read_timeout: 60s,
  shutdown_timeout: 4s,
  files_per_connection: 0,
  memory_per_connection: 1 << 20,
  limits: tasks.Limits { cpu: :per_slice(10s), memory: 64 << 20 },
}

pub fn handle_connection(edit connection: Connection, lexicon: Lexicon) {
  // A system that lacks this option still gives the right answers, though a tap's may come later.
  _ = Sockets.set_option(connection.socket, :unsent_limit, :number(max_unsent_bytes))

  var pages = Backlog()
  serve_requests(edit connection, lexicon, edit pages) catch :closed {
    // The app may only have closed its sending side.
    while not pages.is_empty() { continue_page(edit connection, lexicon, edit pages) }
  }
}

fn serve_requests(edit connection: Connection, lexicon: Lexicon, edit pages: Backlog) {
  // Each batch of a page comes after a look that found no request waiting.
  claim before continue_page(_, _, _) { last has_request(_) returned false }

  loop {
    if pages.is_empty() {
      connection.mark_idle()  // A shutdown doesn't wait for a connection that has no work.
    } else if not has_request(edit connection) {
      continue_page(edit connection, lexicon, edit pages)
      continue
    }

    // A bad line closes the connection, since the client may be speaking some other protocol.
    request = json.decode_strict<Request>(connection.read_line(max_line_size)) catch json.Error(e) {
      return refuse(edit connection, Refusal { code: :bad_request, message: "{e}" })
    }

    match take request {
      :tap(tap) => {
        var job = Job.for_tap(lexicon, tap)
        while not job.is_done { send(edit connection, job.next_batch(lexicon)) }
      }
      :page(page) => {
        id = page.id
        if not (config.has_memory_for_growth(page.text.size) and pages.add(page)) {
          refuse(edit connection, Refusal {
            id,
            code: :busy,
            message: "too many pages are waiting",
          })
        }
      }
    }
  }
}

// Returns whether reading a line would finish without waiting.
fn has_request(edit connection: Connection) -> Bool {
  loop {
    input = connection.buffered()
    if input.has('\n') or input.size > max_line_size + "\r".size { return true }
    if connection.wait_for_more_input_or(never_woken, 0s, () => false) is not :input {
      return false
    }
  }
}

fn continue_page(edit connection: Connection, lexicon: Lexicon, edit pages: Backlog) {
  send(edit connection, pages.next_batch(lexicon))
}

fn refuse(edit connection: Connection, refusal: Refusal) { send(edit connection, refusal.batch()) }

// Goes on reading while it sends, since an app may send all of its pages before it reads. Then it
// gives the other connections a turn, so that their taps don't wait for this one's page.
fn send(edit connection: Connection, batch: Batch) {
  connection.send_while_reading(batch.text, max_waiting_bytes)
  if tasks.sleep(0s) is not :woke { fail listener.EndReason.aborted }
}

// The listener calls this whenever a connection ends, unless handle_connection returned normally.
pub fn send_goodbye(socket: net.Conn, reason: listener.EndReason) {
  refusal = match reason {
    :full => Refusal { code: :full, message: "the server is full" }
    :draining => Refusal { code: :shutting_down, message: "the server is shutting down" }
    :too_long => Refusal { code: :too_long, message: "a line is over {max_line_size} bytes" }
    :idle | :stopped(_) | :closed | :aborted => return
  }

  _ = Net.write(socket, refusal.batch().text)
}
