// Keeps texts under keys. They go in the area :unsent, which outlasts a crash that can take the
// last minute of plain storage. Those that it has no room for go in the overflow.
import json { Json }
import storage
import ./news

// A text that there was no room for. It stands for as long as its key still holds `over`.
data Spilled is Json { text: Text, over: Text? }

// This is on the browser's disk, which has far more room. If that fails too, a text lasts as long
// as the tab does, and the player is told.
live overflow = storage.records<Spilled>("overflow", on.outside_change: news.announce())

// It's read a moment after the page opens, and only once :unsent has put back what a crash took.
// So this stands for both. Stet doesn't promise that order, so test/early_presses.py checks it.
pub var is_loaded = false

task hear_overflow {
  run while not @overflow.is_loading

  loop {
    @is_loaded = true
    news.announce()

    // It's read again when Back brings the page out of the browser's cache. That has begun by
    // the next frame, and a later call to the disk waits its turn.
    await Window.wait_for(["pageshow"])
    @is_loaded = false
    _ = await Window.next_frame()
    _ = await Storage.get_file("overflow")
  }
}

// A key may come twice.
pub fn keys() -> List<Text> { Storage.keys(:unsent) + @overflow.all.keys() }

pub fn load(key: Str) -> Text? {
  stored = Storage.get(:unsent, key)
  if @overflow.all.get(key) is some(spilled) and spilled.over == stored { return spilled.text }
  stored
}

pub fn save(key: Str, text: Str) {
  if not Storage.set(:unsent, key, text) {
    @overflow.set(key, Spilled { text, over: Storage.get(:unsent, key) })
  } else if @overflow.all.has(key) {
    @overflow.remove(key)
  }
}
