// Keeps texts under keys. They go in the area :unsent, which outlasts a crash that can take the
// last minute of plain storage. Those that it has no room for go in the overflow.
import json { Json }
import storage
import ./news

// A text that there was no room for. It stands for as long as its key still holds `over`.
data Spilled is Json { text: Text, over: Text? }

// This is on the browser's disk, which has far more room. If that fails too, a text lasts as long
// as the tab does, and the player is told.
live overflow = storage.records<Spilled>("overflow", on.outside_change: news.announce())

pub live is_reading_overflow = @overflow.is_loading

// A call to the disk waits its turn, so this ends after any reading that has begun.
pub fn wait_for_disk() { _ = await Storage.get_file("overflow") }

// A key may come twice.
pub fn keys() -> List<Text> { Storage.keys(:unsent) + @overflow.all.keys() }

pub fn load(key: Str) -> Text? {
  stored = Storage.get(:unsent, key)
  if @overflow.all.get(key) is some(spilled) and spilled.over == stored { return spilled.text }
  stored
}

pub fn save(key: Str, text: Str) {
  if not Storage.set(:unsent, key, text) {
    @overflow.set(key, Spilled { text, over: Storage.get(:unsent, key) })
  } else if @overflow.all.has(key) {
    @overflow.remove(key)
  }
}
