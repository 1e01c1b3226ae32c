// The notices that a subscriber has yet to be sent.
import shared_state { Table, Visitor }
import ./protocol { Notice }

// A connection takes a small piece at a time, since it holds that for as long as its client isn't
// reading. A piece ends with the batch that brings it to this size.
const piece_size = 16 << 10
const notices_per_batch = 64

pub type Outbox {
  batches: Table<Int, Text> = Table(),  // numbered in order, from `first`
  first: Size = 0,
  pub readonly backlog: Size = 0,  // bytes that are waiting
  pub readonly due: Size = 0,  // the first of those, which the connection has set out to send
  pub readonly history: ProofOnly<List<Notice>> = proof_only([]),  // every notice ever added
  pub readonly taken: ProofOnly<List<u8>> = proof_only([]),  // all the text that has been taken out
  waiting: ProofOnly<List<Text>> = proof_only([]),
  pub readonly lost: ProofOnly<List<u8>> = proof_only([]),  // the text that was dropped unsent
}
  // **No gap.** Whatever is lost comes after all that is or will be taken.
  claim @taken + joined(@waiting) + @lost == lines_of(@history)
  claim every method except [drop_waiting] { @lost == old @lost }
  claim @backlog == joined(@waiting).size
  claim @due <= @backlog
  claim @batches.size() == @waiting.size
  claim every number: Int {
    @batches.get(number) == if number < @first { none } else { @waiting.get(number - @first) }
  }

pub spec fn lines_of(notices: [Notice]) -> [u8] { notices.flat_map(notice => notice.line().bytes) }

spec fn joined(batches: [Text]) -> [u8] { batches.flat_map(batch => batch.bytes) }

pub fn Outbox.new() -> Outbox { Outbox {} }

pub fn Outbox.visit_tables(edit self, edit visitor: Visitor) {
  claim @history == old @history and @taken == old @taken

  @batches.visit(edit visitor)
}

pub fn Outbox.rows(self) -> Size { @batches.size() }

// The bytes that have come since the connection last set out to send all that was waiting.
pub fn Outbox.behind(self) -> Int { @backlog - @due }

// How many bytes will have been taken in all, when the connection has sent what it set out to.
pub spec fn Outbox.due_until(self) -> Int {
  @taken.size + if @due == 0 { @backlog } else { @due }
}

pub fn Outbox.add(edit self, notices: [Notice]) {
  proved require @lost.is_empty()
  claim @history == old @history + notices and @taken == old @taken

  var done = 0
  while done < notices.size {
    end = min(done + notices_per_batch, notices.size)
    @add_batch(notices[done..end])
    done = end
  }
}

fn Outbox.add_batch(edit self, notices: [Notice]) {
  proved require @lost.is_empty()
  claim @history == old @history + notices and @taken == old @taken

  var lines = ""
  for index, notice in notices {
    invariant lines == lines_of(notices[..index])

    lines.add(notice.line())
  }

  @history = proof_only(@history + notices)
  @waiting = proof_only(@waiting + [lines])
  @backlog += lines.size
  @batches.put(@first + @batches.size(), lines)
}

// Returns the next piece of what's due. If nothing is, all that's waiting falls due first.
pub fn Outbox.take_piece(edit self) -> Text {
  // **None missing.** The texts that this returns add up to every notice, once each and in order.
  claim @taken == old @taken + result
  claim @history == old @history
  claim @taken.size + @due == (old self).due_until()
  claim result.is_empty() == (old @backlog == 0)

  if @due == 0 { @due = @backlog }
  var text = ""
  while @due > 0 and text.size < piece_size { text.add(@take_batch()) }
  text
}

fn Outbox.take_batch(edit self) -> Text {
  claim @taken == old @taken + result and @history == old @history
  claim @due == old @due - result.size

  batch: Text = @batches.at(@first)
  @batches.remove(@first)
  @first += 1
  @waiting = proof_only(@waiting[1..])
  @taken = proof_only(@taken + batch)
  @backlog -= batch.size
  @due -= batch.size
  batch
}

// Frees the notices that are waiting. None may be added afterward, as that would leave a gap.
pub fn Outbox.drop_waiting(edit self) {
  claim @backlog == 0 and @rows() == 0
  claim @history == old @history and @taken == old @taken

  self = Outbox { history: @history, taken: @taken, lost: proof_only(joined(@waiting) + @lost) }
}
