// The player's choices, which last from one visit to the next.
import json { Json }
import storage

data Settings { shows_chalk: Bool = true, has_sound: Bool = true }
Settings is Json

// The book tells of a failed save, since a notice would lie over the big button.
live saved = storage.slot("settings", Settings {}, shows_notice: false)

pub live shows_chalk = @saved.value.shows_chalk
pub live has_sound = @saved.value.has_sound
pub live is_unsaved = @saved.has_failed

pub fn toggle_chalk() { @saved.change(it => it.shows_chalk = not it.shows_chalk) }
pub fn toggle_sound() { @saved.change(it => it.has_sound = not it.has_sound) }
