// The answers that a leader has worked out from one record's log. Each takes a replay of the log,
// and a leader that hears late is asked for the same one many times.
import ./advice { Answer, Contents, Operation, Request, answer_after, reflects }

// A request, and how many of the log's entries are ahead of it.
data Question { position: Size, request: Request }

// Where each farmer's notes are replayed. No answer depends on what's left here, but if it's kept
// from view to view, they all share their notes.
pub type Scratch = Map<Text, Contents>

pub type Answers {
  known: Map<Question, Answer> = Map(),

  // The log that they came from, which only the claims read.
  log: ProofOnly<List<Operation>> = proof_only([]),
}
  claim every question, answer in @known {
    question.position <= @log.size and reflects(answer, @log[..question.position], question.request)
  }

// Whether they're all true of this log.
pub spec fn Answers.fit(self, log: [Operation]) -> Bool { @log.is_prefix_of(log) }

pub spec fn Answers.are_empty(self) -> Bool { @log.is_empty() }

pub fn Answers.new() -> Answers {
  claim result.are_empty()

  Answers {}
}

// The answer to `request`, if it's ordered just after the first `position` entries of the log.
pub fn Answers.at(
  edit self,
  log: [Operation],
  position: Size,
  request: Request,
  edit scratch: Scratch,
) -> Answer {
  require position <= log.size and request is not :profile(_, _)
  proved require @fit(log)
  claim reflects(result, log[..position], request) and @fit(log)

  if not request.reveals_data() { return :receipt }

  question = Question { position, request }
  if @known.get(question) is some(answer) { return answer }

  answer = replay(log[..position], request, edit scratch)
  @log = proof_only(log)
  @known[question] = answer
  answer
}

fn replay(earlier: [Operation], request: Request, edit scratch: Scratch) -> Answer {
  if request is :read_notes(farmer) {
    return answer_after(earlier, request, edit scratch.get_or_insert_by(farmer, () => Contents {}))
  }

  var field = Contents {}  // It has no notes to share.
  answer_after(earlier, request, edit field)
}
