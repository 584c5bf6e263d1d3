// Handles one connection. A tap is answered as soon as it's read. A page is answered in small
// batches, and only while there's no request to read.
import net
import sockets
import tasks
import server/config
import server/listener { Connection }
import ./backlog { Backlog, max_waiting_bytes }
import ./job { Job }
import ./lexicon { Lexicon }
import ./protocol { Batch, Page, Refusal, Request, Tap, max_line_size, request_in }

// The system would otherwise queue megabytes of a page for a slow app, ahead of a tap's answer.
const max_unsent_bytes = 8 << 10

const never_woken = tasks.Notify.new()

pub const options: listener.Options = listener.Options {
  idle_timeout: 30m,  // A learner may spend a long time on one page.
  read_timeout: 60s,
  shutdown_timeout: 4s,
  files_per_connection: 0,
  memory_per_connection: 1 << 20,
  limits: tasks.Limits { cpu: :per_slice(10s), memory: 64 << 20 },
}

pub fn handle_connection(edit connection: Connection, lexicon: Lexicon) {
  // No other code makes a batch or sends one, so the claims of these functions cover them all.
  claim never uses Job.next_batch except [answer_tap, continue_page]
  claim never uses Connection.send_while_reading except [send]
  claim never uses Connection.send except [send]

  // The tables are only searched a batch at a time, so a tap can come between any two.
  claim never uses Lexicon.trace except [Job.next_batch]
  claim never uses Lexicon.has_reading except [Job.next_batch]

  // Unless a bad line closes the connection, it only returns once each page has had its `done`.
  claim if succeeds {
    serve_requests returned _ or (serve_requests failed :closed and pages_owed() == 0)
  }

  // A system that lacks this option still gives the right answers, though a tap's may come later.
  _ = Sockets.set_option(connection.socket, :unsent_limit, :number(max_unsent_bytes))

  var pages = Backlog()
  serve_requests(edit connection, lexicon, edit pages) catch :closed {
    // The app may only have closed its sending side.
    while not pages.is_empty() {
      invariant pages.unfinished() == pages_owed()

      continue_page(edit connection, lexicon, edit pages)
    }
  }
}

fn serve_requests(edit connection: Connection, lexicon: Lexicon, edit pages: Backlog) {
  // Each batch of a page comes after a look of its own, which found no request waiting.
  claim before continue_page(_, _, _) { last has_request(_) returned false }
  claim before continue_page(_, _, _) { continue_page.calls.size < empty_looks() }

  // By then, every tap that has been read has had its whole answer.
  claim before continue_page(_, _, _) {
    answer_tap.calls.size == taps_read() and answer_tap never failed
  }

  claim before answer_tap(_, _, tap) {
    last read_request(_) returned request and request == :tap(tap)
  }

  // No line that has been read is passed over.
  claim before read_request(_) {
    accept_page.calls.size + answer_tap.calls.size == requests_read() and has_refused_bad_lines()
  }

  // It only gives up on the connection with a refusal that has no id.
  claim if succeeds { last refuse(_, refusal) returned _ and refusal.id is none }

  // However it ends, the backlog has lost no page but those that were finished.
  claim pages.unfinished() == (old pages).unfinished() + pages_owed()

  claim before accept_page(_, _, page) {
    last read_request(_) returned request and request == :page(page)
  }

  loop {
    invariant continue_page.calls.size == empty_looks()
    invariant answer_tap.calls.size == taps_read() and answer_tap never failed
    invariant accept_page.calls.size + answer_tap.calls.size == requests_read()
    invariant has_refused_bad_lines()
    invariant pages.unfinished() == (old pages).unfinished() + pages_owed()

    if pages.is_empty() {
      connection.mark_idle()  // A shutdown doesn't wait for a connection that has no work.
    } else if not has_request(edit connection) {
      continue_page(edit connection, lexicon, edit pages)
      continue
    }

    request = read_request(edit connection) catch Refusal(refusal) {
      refuse(edit connection, refusal)
      if refusal.id is none { return }  // The client may be speaking some other protocol.
      continue
    }

    match take request {
      :tap(tap) => answer_tap(edit connection, lexicon, tap)
      :page(page) => accept_page(edit connection, edit pages, page)
    }
  }
}

// How many more pages have been accepted than finished.
spec fn pages_owed() -> Int {
  Backlog.add.calls.count(call => call.result == true)
    - Backlog.next_batch.calls.count(call => call.result is some(batch) and batch.ends_with_done())
}

spec fn empty_looks() -> Int { has_request.calls.count(call => call.result == false) }

spec fn taps_read() -> Int {
  read_request.calls.count(call => call.result is some(:tap(_)))
}

spec fn requests_read() -> Int { read_request.calls.count(call => call.result is not none) }

spec fn has_refused_bad_lines() -> Bool {
  after read_request(_) failed Refusal(refusal) { refuse(refusal: refusal) returned _ }
}

// Returns whether reading a line would finish without waiting.
fn has_request(edit connection: Connection) -> Bool {
  claim if succeeds {
    result == (connection.buffered().has('\n') or connection.buffered().size > max_line_size + 1)
  }

  // It only says no once the socket has had nothing more to give.
  claim if succeeds and not result {
    last Connection.wait_for_more_input_or(_, _, _, _) returned why and why is not :input
  }

  while not ends_line(connection.buffered()) {
    if connection.wait_for_more_input_or(never_woken, 0s, () => false) is not :input {
      return ends_line(connection.buffered())  // The wait may have buffered something even so.
    }
  }

  true
}

// Returns whether `input` has a whole line, or more than the longest that's allowed.
fn ends_line(input: [u8]) -> Bool { input.has('\n') or input.size > max_line_size + "\r".size }

fn read_request(edit connection: Connection) -> Request {
  request_in(connection.read_line(max_line_size))
}

fn answer_tap(edit connection: Connection, lexicon: Lexicon, tap: Tap) {
  claim before Job.for_tap(asked) { asked == tap }

  // Each batch is sent once, before the next is made, and the last ends with the tap's `done`.
  claim before Job.next_batch(_, _) { send.calls.size == Job.next_batch.calls.size }
  claim before send(_, batch) {
    last Job.next_batch(_, _) returned made and made.text == batch.text
  }

  claim if succeeds {
    last send(_, batch) returned _
      and batch.replies.last() is some(:done(done))
      and done.id == tap.id
  }

  var job = Job.for_tap(tap)
  while not job.is_done {
    invariant if job.is_done {
      last send(_, batch) returned _
        and batch.replies.last() is some(:done(done))
        and done.id == tap.id
    }

    send(edit connection, job.next_batch(lexicon))
  }
}

fn accept_page(edit connection: Connection, edit pages: Backlog, take page: Page) {
  // The page joins the backlog, or else the app is told.
  claim if succeeds {
    Backlog.add(page: old page) returned true
      or any refuse(_, refusal) returned _ { refusal.id == (old page).id and refusal.code is :busy }
  }

  // It's only refused for want of memory, or of room in the backlog.
  claim before refuse(_, _) {
    config.has_memory_for_growth((old page).text.size) returned false
      or Backlog.add(page: old page) returned false
  }

  id = page.id
  if not (config.has_memory_for_growth(page.text.size) and pages.add(page)) {
    refuse(edit connection, Refusal { id, code: :busy, message: "too many pages are waiting" })
  }
}

fn continue_page(edit connection: Connection, lexicon: Lexicon, edit pages: Backlog) {
  // It makes one batch, and sends that.
  claim if succeeds { Backlog.next_batch.calls.size == 1 and send.calls.size == 1 }
  claim before send(_, batch) {
    last Backlog.next_batch(_, _) returned made and made.text == batch.text
  }

  send(edit connection, pages.next_batch(lexicon))
}

fn refuse(edit connection: Connection, refusal: Refusal) { send(edit connection, refusal.batch()) }

// Goes on reading while it sends, since an app may send all of its pages before it reads. Then it
// gives the other connections a turn, so that their taps don't wait for this one's page.
fn send(edit connection: Connection, batch: Batch) {
  claim Connection.send_while_reading.calls.size <= 1
  claim if succeeds {
    any Connection.send_while_reading(_, bytes, _) returned _ { bytes == batch.text }
  }

  connection.send_while_reading(batch.text, max_waiting_bytes)
  if tasks.sleep(0s) is not :woke { fail listener.EndReason.aborted }
}

// The listener calls this whenever a connection ends, unless handle_connection returned normally.
pub fn send_goodbye(socket: net.Conn, reason: listener.EndReason) {
  refusal = match reason {
    :full => Refusal { code: :full, message: "the server is full" }
    :draining => Refusal { code: :shutting_down, message: "the server is shutting down" }
    :too_long => Refusal { code: :too_long, message: "a line is over {max_line_size} bytes" }
    :idle | :stopped(_) | :closed | :aborted => return
  }

  _ = Net.write(socket, refusal.batch().text)
}
