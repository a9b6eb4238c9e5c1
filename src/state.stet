// The saved books, and the rules that every change to them has to follow.
import server/saved_state
import server/store
import ./protocol { QueueName }

pub data Book { chapter_count: Size = 0 }

pub type State { books: store.Table<QueueName, Book> = store.Table() }

pub State is store.Tables

pub const database = saved_state.Database<State>.new()

pub State is saved_state.Stored {
  fn rules(_before: State, _after: State, edit _tx: saved_state.Tx) {}
}

// A queue that has never had a job has an empty book.
pub fn State.book(self, queue: QueueName) -> Book { @books.get(queue) else Book {} }
