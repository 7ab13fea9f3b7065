// The guest book, as the browser keeps it.
import storage
import ./game { Game }
import ./guest_book { Book, Sheet }

// A book that an earlier version kept in :local is carried on from there.
live earlier = storage.slot("guest-book", Book {})

// Only this area outlasts a browser that's killed just after a day.
live saved = storage.slot("guest-book", @earlier.value, area: :unsent)

pub live book = @saved.value

pub fn write(finished: Game, is_by_eye: Bool) {
  // This is the only way into the book, so a day that's abandoned earns nothing.
  proved require finished.shift.beat == finished.day.seconds * 4

  sheet = Sheet.of(finished.day, finished.shift, is_by_eye)
  @saved.change(it => it.add(sheet))
}
