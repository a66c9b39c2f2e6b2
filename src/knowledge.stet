// Keeps the answers together with what follows from them.

import ./answers { Answer, Refusal }
import ./book { Book }
import ./groups { Groups }

pub type Knowledge { pub readonly book: Book, pub readonly groups: Groups }

pub fn Knowledge.new() -> Knowledge { Knowledge { book: Book.new(), groups: Groups.new() } }

pub fn Knowledge.add(edit self, answer: Answer) {
  if @book.answers.has(answer.id) { fail Refusal.id_in_use(answer.id) }

  @book.add(answer)
  if answer.reply is :same {
    (moving, staying) = @groups.smaller_first(answer.first, answer.second)
    @groups.merge(moving, staying)
  }
}
