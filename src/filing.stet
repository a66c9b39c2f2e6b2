// Files each "different" or "unsure" answer under its reply and the leaders of its records' groups.
// When leaders are to change, the answers about those groups are taken out, and filed again
// afterward.

import ./answers { Answer, AnswerId, Pair, RecordId, Reply }
import ./book { Book }
import ./groups { Groups }
import ./index { Index }

pub data Heading { reply: Reply, leaders: Pair }

pub type Filing = Index<Heading, AnswerId>

// Returns where to find the answers that give this reply about these records' groups.
pub fn heading_for(groups: Groups, a: RecordId, reply: Reply, b: RecordId) -> Heading {
  Heading { reply, leaders: groups.leaders_of(a, b) }
}

pub spec fn belongs_under(answer: Answer, heading: Heading, groups: Groups) -> Bool {
  answer.reply is not :same
    and heading_for(groups, answer.first, answer.reply, answer.second) == heading
}

// Every "different" or "unsure" answer in the book is filed where it belongs, and nothing else is.
pub spec fn are_filed(filing: Filing, book: Book, groups: Groups) -> Bool {
  every heading: Heading, id: AnswerId {
    filing.has(heading, id)
      == (book.answers.get(id) is some(answer) and belongs_under(answer, heading, groups))
  }
}

// The same, except that the answers that are out aren't filed anywhere.
pub spec fn are_filed_except(filing: Filing, book: Book, groups: Groups, out: [Answer]) -> Bool {
  every heading: Heading, id: AnswerId {
    filing.has(heading, id)
      == (book.answers.get(id) is some(answer)
        and belongs_under(answer, heading, groups)
        and not out.has(answer))
  }
}

// Adds the "different" and "unsure" answers among these.
pub fn file(edit filing: Filing, answers: [Answer], groups: Groups, book: ProofOnly<Book>) {
  proved require every answer in answers { book.has(answer) }
  proved require are_filed_except(filing, book, groups, answers)

  claim are_filed(filing, book, groups)

  for at, answer in answers {
    invariant every heading: Heading, id: AnswerId {
      filing.has(heading, id)
        == (book.answers.get(id) is some(each)
          and belongs_under(each, heading, groups)
          and (answers[..at].has(each) or not answers.has(each)))
    }

    if answer.reply is not :same {
      filing.add(heading_for(groups, answer.first, answer.reply, answer.second), answer.id)
    }
  }
}

// Takes out the "different" and "unsure" answers among these.
pub fn unfile(edit filing: Filing, answers: [Answer], groups: Groups, book: ProofOnly<Book>) {
  proved require every answer in answers { book.has(answer) }
  proved require are_filed(filing, book, groups)

  claim are_filed_except(filing, book, groups, answers)

  for answer in answers {
    if answer.reply is not :same {
      filing.remove(heading_for(groups, answer.first, answer.reply, answer.second), answer.id)
    }
  }
}
