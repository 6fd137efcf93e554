// A saved desk that can't be read may be worth recovering, but it has names in it. So it's kept
// only through the date on which it was found, and so is any copy that storage has made.
import fnv
import json { Json }
import time
import widgets/toasts
import ./today { SavedDay }

pub const desk_key = "today"
const sightings_key = "unreadable"

// The fingerprint follows a text when it's copied to another key, and gives away no name.
data Sighting { fingerprint: Text, date: time.Date }
Sighting is Json { is_saved = true }

// Notes the date of each such text that's new, and wipes those of earlier dates.
pub fn wipe_expired(date: time.Date) {
  saved = json.try_decode<SavedDay>(Storage.get(:local, desk_key) else "")
  known = json.try_decode<List<Sighting>>(Storage.get(:local, sightings_key) else "") else []

  // A copy is made by a save, so one that wasn't noted was there by the saved desk's date.
  first_seen = if saved?.date is some(saved_on) and saved_on < date { saved_on } else { date }

  var kept = List<Sighting>()
  for key in if saved is none { copies() + [desk_key] } else { copies() } {
    fingerprint = "{fnv.hash_64(Storage.get(:local, key) else continue)}"
    sighting = known.first_where(it => it.fingerprint == fingerprint)
      else Sighting { fingerprint, date: first_seen }
    if sighting.date < date { wipe(key) } else { kept.push(sighting) }
  }

  if kept == known { return }
  if kept.is_empty() { return wipe(sightings_key) }

  // With no date it would be found anew every day, and never go.
  if not Storage.set(:local, sightings_key, json.encode(kept)) and saved is none {
    wipe(desk_key)
    wipe_copies()
    toasts.show(
      "The saved desk couldn’t be read, and was wiped because storage is full.",
      kind: :error,
    )
  }
}

pub fn wipe_copies() {
  for key in copies() { wipe(key) }
}

// Before it saves over a text that it couldn't read in full, storage copies that to a key such as
// "today.unread", "today.unread.2" or "today.replaced".
fn copies() -> List<Text> {
  Storage.keys(:local).filter(key => key.starts_with("{desk_key}."))
}

// Removing a key takes no room, so it fails only where nothing can be stored at all.
fn wipe(key: Str) { _ = Storage.set(:local, key, none) }
