// The notices that a subscriber has yet to be sent.
import shared_state { Queue, Visitor }
import ./protocol { Notice }

pub type Outbox {
  batches: Queue<Text> = Queue(),
  pub readonly backlog: Size = 0,  // bytes that are waiting
  pub readonly history: ProofOnly<List<Notice>> = proof_only([]),  // every notice ever added
  pub readonly taken: ProofOnly<List<u8>> = proof_only([]),  // all the text that has been taken out
  waiting: ProofOnly<List<Text>> = proof_only([]),
}
  claim @taken + joined(@waiting) == lines_of(@history)
  claim @backlog == joined(@waiting).size
  claim @batches.size() == @waiting.size
  claim every index: Int { @batches.get(index) == @waiting.get(index) }

pub spec fn lines_of(notices: [Notice]) -> [u8] { notices.flat_map(notice => notice.line().bytes) }

spec fn joined(batches: [Text]) -> [u8] { batches.flat_map(batch => batch.bytes) }

pub fn Outbox.new() -> Outbox { Outbox {} }

pub fn Outbox.visit_tables(edit self, edit visitor: Visitor) {
  claim @history == old @history and @taken == old @taken

  @batches.visit(edit visitor)
}

pub fn Outbox.rows(self) -> Size { @batches.size() }

pub fn Outbox.add(edit self, notices: [Notice]) {
  claim @history == old @history + notices and @taken == old @taken

  if notices.is_empty() { return }
  var lines = ""
  for index, notice in notices {
    invariant lines == lines_of(notices[..index])

    lines.add(notice.line())
  }

  @history = proof_only(@history + notices)
  @waiting = proof_only(@waiting + [lines])
  @backlog += lines.size
  @batches.push_back(lines)
}

pub fn Outbox.take_all(edit self) -> Text {
  // **None missing.** The texts that this returns add up to every notice, once each and in order.
  claim @taken == old @taken + result and @taken == lines_of(@history)
  claim @history == old @history

  var text = ""
  for index in 0..@batches.size() {
    invariant text == joined(@waiting[..index])

    text.add(@batches.get(index) else panic("the queue has no gaps"))
  }

  self = Outbox { history: @history, taken: proof_only(@taken + text) }
  text
}
