// The notices that a subscriber has yet to be sent. A named subscription's are numbered, and are
// also kept until they're acknowledged, so that they can be sent again.
import shared_state { Visitor }
import ./protocol { Notice, Refusal }
import ./tables { Shrinking }

// A connection takes a small piece at a time, since it keeps that for as long as its client isn't
// reading. A piece ends with the batch that brings it to this size.
const piece_size = 16 << 10
const notices_per_batch = 64

// A change takes memory for each row that it removes, so it removes only this many. A piece has
// fewer.
const most_freed = 1024

pub type Outbox {
  pub readonly is_numbered: Bool,               // If so, each notice is a batch of its own.
  batches: Shrinking<Int, Text> = Shrinking(),  // numbered in order, from `first` up to `end`
  first: Size = 0,
  // Always `first` plus the table's size. It's kept apart because the claims need it, and the
  // prover can't tell the size of a table that has been shrunk.
  end: Size = 0,
  pub readonly next: Size = 0,  // the first batch that's waiting
  pub readonly backlog: Size = 0,  // bytes that are waiting
  pub readonly due: Size = 0,  // the first of those, which the connection has set out to send
  pub readonly acknowledged: Size = 0,  // the highest number that was acknowledged
  unacknowledged: Size = 0,  // bytes in the numbered notices after that one
  pub readonly history: ProofOnly<List<Notice>> = proof_only([]),  // every notice ever added
  pub readonly made: ProofOnly<List<Text>> = proof_only([]),  // and every batch
  pub readonly taken: ProofOnly<List<u8>> = proof_only([]),  // all the text before what's waiting
  pub readonly lost: ProofOnly<List<u8>> = proof_only([]),  // the text that was dropped unsent
}
  // The text has a line for each notice, and their numbers count from 1.
  claim @is_numbered or @text() == lines_of(@history)
  claim if @is_numbered {
    @made.size == @history.size
      and @history.size < Int.max_value()
      and every index, notice in @history { @made[index] == notice.numbered_line(index + 1) }
  }
  claim every method { @is_numbered == old @is_numbered }
  // **No gap.** Whatever is lost comes after all that is or will be taken.
  claim @first <= @next <= @made.size
  claim @taken + joined(@made[@next..]) + @lost == @text()
  claim every method except [drop_waiting] { @lost == old @lost }
  claim @backlog == joined(@made[@next..]).size
  claim @due <= @backlog
  // **Kept until acknowledged,** even if it was sent.
  claim if @is_numbered {
    @first <= @acknowledged <= @made.size and @unacknowledged == joined(@made[@acknowledged..]).size
  }
  claim @end == @made.size
  claim every number: Int {
    @batches.get(number) == if number < @first { none } else { @made.get(number) }
  }

spec fn lines_of(notices: [Notice]) -> [u8] { notices.flat_map(notice => notice.line().bytes) }

spec fn joined(batches: [Text]) -> [u8] { batches.flat_map(batch => batch.bytes) }

// All that an unbroken connection would be sent.
pub spec fn Outbox.text(self) -> [u8] { joined(@made) }

// The start of that, to the end of the notice with this number.
pub spec fn Outbox.text_up_to(self, number: Int) -> [u8] {
  joined(@made[..max(min(number, @made.size), 0)])
}

pub fn Outbox.new(is_numbered: Bool = false) -> Outbox { Outbox { is_numbered } }

pub fn Outbox.visit_tables(edit self, edit visitor: Visitor) {
  claim @history == old @history and @taken == old @taken

  @batches.visit(edit visitor)
}

pub fn Outbox.rows(self) -> Size { @end - @first }

// The bytes that are waiting, or unacknowledged, or both.
pub fn Outbox.bytes_kept(self) -> Size { max(@backlog, @unacknowledged) }

// The bytes that count toward being cut off as slow. Without acknowledgments to go by, those are
// the ones that have come since the connection last set out to send all that was waiting.
pub fn Outbox.behind(self) -> Int {
  if @is_numbered { @unacknowledged } else { @backlog - @due }
}

// How many bytes will have been taken in all, when the connection has sent what it set out to.
pub spec fn Outbox.due_until(self) -> Int {
  @taken.size + if @due == 0 { @backlog } else { @due }
}

pub fn Outbox.add(edit self, notices: [Notice]) {
  proved require @lost.is_empty()
  claim @history == old @history + notices and @taken == old @taken

  if @is_numbered {
    for notice in notices { @add_numbered(notice) }
    return
  }

  var done = 0
  while done < notices.size {
    end = min(done + notices_per_batch, notices.size)
    @add_batch(notices[done..end])
    done = end
  }
}

fn Outbox.add_numbered(edit self, notice: Notice) {
  proved require @lost.is_empty() and @is_numbered
  claim @history == old @history + [notice] and @taken == old @taken

  line = notice.numbered_line(@end + 1)
  @history = proof_only(@history + [notice])
  @made = proof_only(@made + [line])
  @backlog += line.size
  @unacknowledged += line.size
  @batches.put(@end, line)
  @end += 1
}

fn Outbox.add_batch(edit self, notices: [Notice]) {
  proved require @lost.is_empty() and not @is_numbered
  claim @history == old @history + notices and @taken == old @taken

  var lines = ""
  for index, notice in notices {
    invariant lines == lines_of(notices[..index])

    lines.add(notice.line())
  }

  @history = proof_only(@history + notices)
  @made = proof_only(@made + [lines])
  @backlog += lines.size
  @batches.put(@end, lines)
  @end += 1
}

// Returns the next piece of what's due. If nothing is, all that's waiting falls due first.
pub fn Outbox.take_piece(edit self) -> Text {
  // **None missing.** The texts that this returns add up to every notice, once each and in order.
  claim @taken == old @taken + result
  claim @history == old @history and @made == old @made
  claim @taken.size + @due == (old self).due_until()
  claim result.is_empty() == (old @backlog == 0)

  if @due == 0 { @due = @backlog }
  var text = ""
  while @due > 0 and text.size < piece_size { text.add(@take_batch()) }
  _ = @free_some()
  text
}

fn Outbox.take_batch(edit self) -> Text {
  claim @taken == old @taken + result and @history == old @history and @made == old @made
  claim @due == old @due - result.size

  batch: Text = @batches.at(@next)
  @next += 1
  @taken = proof_only(@taken + batch)
  @backlog -= batch.size
  @due -= batch.size
  batch
}

// Frees some of the batches that won't be sent again, and returns whether any are left.
pub fn Outbox.free_some(edit self) -> Bool {
  claim identical(self, Outbox { ..old self, batches: @batches, first: @first })

  needed = if @is_numbered { min(@next, @acknowledged) } else { @next }
  end = min(needed, @first + most_freed)
  remove_range(edit @batches, @first, end)
  @first = end
  end < needed
}

fn remove_range(edit batches: Shrinking<Int, Text>, start: Size, end: Size) {
  proved require start <= end and every number in start..end { batches.has(number) }
  claim every number: Int {
    batches.get(number) == if start <= number < end { none } else { (old batches).get(number) }
  }

  for next in start..end { batches.remove(next) }
}

pub fn Outbox.is_sparse(self) -> Bool { @batches.is_sparse() }

pub fn Outbox.shrink(edit self) {
  claim identical(self, Outbox { ..old self, batches: @batches })

  @batches.shrink()
}

// Lets the notices up to this number be freed, once they've been taken.
pub fn Outbox.acknowledge(edit self, number: Int) {
  proved require @is_numbered
  claim succeeds == (old @acknowledged <= number <= @history.size)
  claim if succeeds { @acknowledged == number } else { identical(self, old self) }

  // **An ACK skips nothing.** What was waiting still is.
  claim @history == old @history and @made == old @made and @taken == old @taken

  if number > @end { fail Refusal.range }
  if number < @acknowledged { fail Refusal.stale }

  var bytes = @unacknowledged
  for index in @acknowledged..number { bytes -= @batches.at(index).size }
  @unacknowledged = bytes
  @acknowledged = number
}

// Acknowledges the notices up to this number, and has all the later ones wait to be taken.
pub fn Outbox.resume_after(edit self, number: Int) {
  proved require @is_numbered and @lost.is_empty()
  claim succeeds == (old @acknowledged <= number <= @history.size)
  claim if succeeds {
    @acknowledged == number and @taken == @text_up_to(number) and @due == 0
  } else {
    identical(self, old self)
  }

  claim @history == old @history and @made == old @made

  @acknowledge(number)
  @next = number
  @taken = proof_only(joined(@made[..number]))
  @backlog = @unacknowledged
  @due = 0
}

// Frees every notice. None may be added afterward, as that would leave a gap.
pub fn Outbox.drop_waiting(edit self) {
  claim @bytes_kept() == 0 and @rows() == 0
  claim @history == old @history and @taken == old @taken

  self = Outbox {
    is_numbered: @is_numbered,
    first: @end,
    end: @end,
    next: @end,
    acknowledged: @end,
    history: @history,
    made: @made,
    taken: @taken,
    lost: proof_only(joined(@made[@next..]) + @lost),
  }
}
