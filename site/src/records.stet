// The guest book, as the browser keeps it.
import storage
import ./guest_book { Book, Sheet }

live saved = storage.slot("guest-book", Book {})

pub live book = @saved.value

pub fn write(sheet: Sheet) { @saved.change(it => it.add(sheet)) }
