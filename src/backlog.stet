// The pages that one connection has yet to finish. They're answered in the order that they came.
import ./job { Job }
import ./lexicon { Lexicon }
import ./protocol { Batch, Page }

pub const max_waiting_pages = 1024
pub const max_waiting_bytes = 4 << 20

pub type Backlog { current: Job? = none, waiting: Deque<Page> = Deque(), waiting_bytes: Int = 0 }
  claim @waiting_bytes == @waiting.items().sum(page => page.text.size)
  claim @waiting.size <= max_waiting_pages and @waiting_bytes <= max_waiting_bytes

pub fn Backlog.new() -> Backlog { Backlog {} }

pub fn Backlog.is_empty(self) -> Bool { @current is none and @waiting.is_empty() }

// Returns false if there's no room for the page.
pub fn Backlog.add(edit self, take page: Page) -> Bool {
  bytes = @waiting_bytes + page.text.size
  if @waiting.size >= max_waiting_pages or bytes > max_waiting_bytes { return false }
  @waiting_bytes = bytes
  @waiting.push_back(page)
  true
}

// Returns the next few replies to the oldest page, or none if there's no page.
pub fn Backlog.next_batch(edit self, lexicon: Lexicon) -> Batch? {
  if @current is none {
    page = try @waiting.pop_front()
    @waiting_bytes -= page.text.size
    @current = Job.for_page(lexicon, page)
  }

  edit job = @current else panic("a page has been started")
  batch = job.next_batch(lexicon)
  if job.is_done { @current = none }
  batch
}
