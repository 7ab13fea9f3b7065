// What the top of the open book says when something wasn't saved, or couldn't be read.
import ./records
import ./settings

pub view Warnings() {
  if records.is_unsaved {
    <p class="unsaved" role="alert">
      "The latest pages couldn't be saved on this device, but are here for this visit."
    </p>
  }
  if settings.is_unsaved {
    <p class="unsaved" role="alert">
      "Your chalk and sound settings couldn't be saved on this device."
    </p>
  }
  if records.has_seen_damage {
    <p class="wet">"Part of this book got wet, and couldn't be read."</p>
  }
}
