// The guest book, as the browser keeps it.
import storage
import ./game { Game }
import ./guest_book { Book }
import ./replay
import ./rescue

// A book that an earlier version kept in :local is carried on from there.
live earlier = storage.slot("guest-book", Book {}, from_text: from_text)

// Only this area outlasts a browser that's killed just after a day. The book tells of a failed
// save, since a notice would lie over the big button.
live saved = storage.slot(
  "guest-book",
  @earlier.value,
  from_text: from_text,
  area: :unsent,
  shows_notice: false,
)

pub live book = @saved.value
pub live is_unsaved = @saved.has_failed

// This lasts for the visit, even once the rescued book has been saved.
pub var has_seen_damage = false

fn from_text(text: Str) -> Book? { rescue.read(text) }

task notice_damage {
  run while @book.got_wet

  @has_seen_damage = true
}

pub fn write(finished: Game, is_by_eye: Bool) {
  // This is the only way into the book, so a day that's abandoned, watched or practised earns
  // nothing.
  proved require finished.shift.beat == finished.day.seconds * 4
  proved require not finished.is_rerun

  sheet = replay.sheet_for(finished, is_by_eye)

  // The change reads the text afresh, and so may be the first to find it damaged.
  was_wet = @saved.change(it => {
    it.add(sheet)
    it.got_wet
  })

  if was_wet { @has_seen_damage = true }
}
