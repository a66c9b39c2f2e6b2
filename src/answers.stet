// The terms that the library shares with its caller.

// The caller's own key for a name record. The library needs to know nothing else about one.
pub type RecordId = distinct u64

// The caller's own key for an answer, by which it can find who gave it, and on what evidence.
pub type AnswerId = distinct u64

// Two records that may mean one place. A higher score says that they more likely do. Only the order
// of the scores matters, so any scale will do.
pub data Question { first: RecordId, second: RecordId, score: Int }

pub type Reply = same | different | unsure

// What the researcher said about two records. Their order doesn't matter.
pub data Answer { id: AnswerId, first: RecordId, second: RecordId, reply: Reply }

// What the answers that stand say about two records, taken together.
pub type Relation = same | different | unknown

// One answer in a chain, turned to face the way that the chain goes.
pub data Link { answer: AnswerId, from: RecordId, to: RecordId, reply: Reply }

// Returns the link that ends at one of an answer's two records.
pub fn Answer.link_to(self, to: RecordId) -> Link {
  Link { answer: @id, from: if to == @second { @first } else { @second }, to, reply: @reply }
}

// Returns the link that starts at one of an answer's two records.
pub fn Answer.link_from(self, from: RecordId) -> Link {
  Link { answer: @id, from, to: if from == @first { @second } else { @first }, reply: @reply }
}

// The groups that an answer's first and second records would have without it, each in order of id.
pub data Sides { first: List<RecordId>, second: List<RecordId> }

// What withdrawing an answer would do.
pub data Preview {
  // There are none unless the answer stands alone, so that its records would be unknown to each
  // other.
  sides: Sides?,
  // The pairs that aren't open now and would be then, in the order that they'd have.
  reopened: List<Question>,
}

// An answer that deserves a second look. It has the counts of the suggested pairs across its sides
// whose scores disagree with it, and of those that agree.
pub data Suspect { answer: Answer, pairs_against: Size, pairs_for: Size }

// Two records, in no order.
pub data Pair { low: RecordId, high: RecordId } where low <= high

pub Pair is Ordered

pub fn Pair.new(a: RecordId, b: RecordId) -> Pair {
  claim (result.low, result.high) == (a, b) or (result.low, result.high) == (b, a)

  Pair { low: min(a, b), high: max(a, b) }
}

// Why an answer wasn't taken in. The survey is left as it was.
pub type Refusal =
  // Another answer that stands has this id.
  | id_in_use(AnswerId)
  // The answers that stand settle the opposite, by this chain from its first record to its second.
  // The chain is empty if the answer says that a record differs from itself.
  | contradiction(List<Link>)

Refusal is Shown {
  fn text(self) -> Text {
    match self {
      :id_in_use(id) => "there's already an answer {id}"
      :contradiction(chain) => describe_contradiction(chain)
    }
  }
}

// Why an answer wasn't changed. It still stands, with the reply that it had.
pub type ChangeRefusal =
  // No answer that stands has this id.
  | no_such_answer(AnswerId)
  // The other answers settle the opposite, by this chain from its first record to its second. The
  // chain is empty if the new reply says that a record differs from itself.
  | contradiction(List<Link>)

ChangeRefusal is Shown {
  fn text(self) -> Text {
    match self {
      :no_such_answer(id) => "there's no answer {id} to change"
      :contradiction(chain) => describe_contradiction(chain)
    }
  }
}

fn describe_contradiction(chain: [Link]) -> Text {
  match chain {
    [] => "a record can't differ from itself"
    [link] => "that contradicts answer {link.answer}"
    else => {
      ids = chain.map(link => "{link.answer}").join(", ")
      "that contradicts answers {ids}"
    }
  }
}

// No answer that stands has this id. It was never given, or it has already been withdrawn.
pub data NoSuchAnswer { id: AnswerId }

NoSuchAnswer is Shown {
  fn text(self) -> Text { "there's no answer {@id} to withdraw" }
}
