// The player's choices, which last from one visit to the next.
import json { Json }
import storage

data Settings { shows_chalk: Bool = true, has_sound: Bool = true }
Settings is Json

live saved = storage.slot("settings", Settings {})

pub live shows_chalk = @saved.value.shows_chalk
pub live has_sound = @saved.value.has_sound

pub fn toggle_chalk() { @saved.change(it => it.shows_chalk = not it.shows_chalk) }
pub fn toggle_sound() { @saved.change(it => it.has_sound = not it.has_sound) }
