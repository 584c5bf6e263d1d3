// The pages that one connection has yet to finish. They're answered in the order that they came.
import ./job { Job }
import ./lexicon { Lexicon }
import ./protocol { Batch, Page }

pub const max_waiting_pages = 1024
pub const max_waiting_bytes = 4 << 20

pub type Backlog { current: Job? = none, waiting: Deque<Page> = Deque(), waiting_bytes: Int = 0 }
  claim @waiting_bytes == @waiting.items().sum(page => page.text.size)
  claim @waiting.size <= max_waiting_pages and @waiting_bytes <= max_waiting_bytes
  claim if @current is some(job) { not job.is_done }

pub fn Backlog.new() -> Backlog { Backlog {} }

pub fn Backlog.is_empty(self) -> Bool { @current is none and @waiting.is_empty() }

pub spec fn Backlog.unfinished(self) -> Int { Int(@current is not none) + @waiting.size }

// Returns false if there's no room for the page.
pub fn Backlog.add(edit self, take page: Page) -> Bool {
  // A page is only refused at a limit. Otherwise it goes last, and the others are left alone.
  claim result
    == ((old @waiting).size < max_waiting_pages
      and old @waiting_bytes + (old page).text.size <= max_waiting_bytes)
  claim @waiting.items() == (old @waiting).items() + if result { [old page] } else { [] }
  claim identical(@current, old @current)

  bytes = @waiting_bytes + page.text.size
  if @waiting.size >= max_waiting_pages or bytes > max_waiting_bytes { return false }
  @waiting_bytes = bytes
  @waiting.push_back(page)
  true
}

// Returns the next few replies to the oldest page.
pub fn Backlog.next_batch(edit self, lexicon: Lexicon) -> Batch {
  require not @is_empty()

  // A page is finished before the next is started.
  claim @waiting.items() == (old @waiting).items()[Int((old @current) is none)..]
  claim Backlog.start_page.calls.size == Int((old @current) is none)
  claim Backlog.continue_page.calls.size == 1
  claim any Backlog.continue_page(_, _) returned batch { batch.text == result.text }

  // A page only leaves with its `done`.
  claim @unfinished() == (old self).unfinished() - Int(result.ends_with_done())

  if @current is none { @start_page() }
  @continue_page(lexicon)
}

fn Backlog.start_page(edit self) {
  proved require @current is none

  // It's the one that has waited longest.
  claim @current is some(job) and job.begins_page((old @waiting).items()[0])
  claim @waiting.items() == (old @waiting).items()[1..]

  page = @waiting.pop_front() else panic("a page is waiting")
  @waiting_bytes -= page.text.size
  @current = Job.for_page(page)
}

fn Backlog.continue_page(edit self, lexicon: Lexicon) -> Batch {
  // The page is only dropped once its `done` has been returned.
  claim (old @current) is some(job) and job.goes_on(lexicon, result, @current else job.finished())
  claim @waiting.items() == (old @waiting).items()

  edit job = @current else panic("a page has been started")
  batch = job.next_batch(lexicon)
  if job.is_done { @current = none }
  batch
}
