// Finds just enough "same" answers to hold a group together.

import ./answers { Link, RecordId }
import ./book { Book }

// Returns a link from each other member of the root's group. Each leads to the root, or to the
// record that an earlier link comes from.
pub fn spanning(book: Book, root: RecordId) -> List<Link> {
  var links = List<Link>(), met = Set.of([root]), waiting: List<RecordId> = [root]
  while waiting.pop() is some(at) {
    // Each pass meets a new record, or leaves fewer waiting.
    decreases (Size.max_items() - met.size, waiting.size)

    for answer in book.about_one(at) {
      link = answer.link_to(at)
      if link.reply is :same and not met.has(link.from) {
        met.add(link.from)
        links.push(link)
        waiting.push(link.from)
      }
    }
  }

  links
}
