// Files each "different" answer under the leaders of the two groups that it keeps apart. When
// leaders are to change, the answers about those groups are taken out, and filed again afterward.

import ./answers { Answer, AnswerId, Pair }
import ./book { Book }
import ./groups { Groups }
import ./index { Index }

pub type Differences = Index<Pair, AnswerId>

pub spec fn belongs_under(answer: Answer, leaders: Pair, groups: Groups) -> Bool {
  answer.reply is :different and groups.leaders_of(answer.first, answer.second) == leaders
}

// Every "different" answer in the book is filed where it belongs, and nothing else is.
pub spec fn are_filed(differences: Differences, book: Book, groups: Groups) -> Bool {
  every leaders: Pair, id: AnswerId {
    differences.has(leaders, id)
      == (book.answers.get(id) is some(answer) and belongs_under(answer, leaders, groups))
  }
}

// The same, except that the answers that are out aren't filed anywhere.
pub spec fn are_filed_except(
  differences: Differences,
  book: Book,
  groups: Groups,
  out: [Answer],
) -> Bool {
  every leaders: Pair, id: AnswerId {
    differences.has(leaders, id)
      == (book.answers.get(id) is some(answer)
        and belongs_under(answer, leaders, groups)
        and not out.has(answer))
  }
}

// Adds the "different" answers among these.
pub fn file(
  edit differences: Differences,
  answers: [Answer],
  groups: Groups,
  book: ProofOnly<Book>,
) {
  proved require every answer in answers { book.has(answer) }
  proved require are_filed_except(differences, book, groups, answers)

  claim are_filed(differences, book, groups)

  for at, answer in answers {
    invariant every leaders: Pair, id: AnswerId {
      differences.has(leaders, id)
        == (book.answers.get(id) is some(each)
          and belongs_under(each, leaders, groups)
          and (answers[..at].has(each) or not answers.has(each)))
    }

    if answer.reply is :different {
      differences.add(groups.leaders_of(answer.first, answer.second), answer.id)
    }
  }
}

// Takes out the "different" answers among these.
pub fn unfile(
  edit differences: Differences,
  answers: [Answer],
  groups: Groups,
  book: ProofOnly<Book>,
) {
  proved require every answer in answers { book.has(answer) }
  proved require are_filed(differences, book, groups)

  claim are_filed_except(differences, book, groups, answers)

  for answer in answers {
    if answer.reply is :different {
      differences.remove(groups.leaders_of(answer.first, answer.second), answer.id)
    }
  }
}
