// Whether the saved work has come back. Some of it comes a moment after the page opens, and until
// then a record may be out of date. app.stet's claims say what has to wait.
import ./news
import ./texts

var is_waiting = true

// This is a function so that a claim can require a call of it. The news goes out as it turns true,
// so the tab has caught up before the next press.
pub fn is_ready() -> Bool { not @is_waiting }

// The overflow is only read once :unsent has put back what a crash took, so it stands for both.
// Stet doesn't promise that order, so test/early_presses.py checks it.
task wait_for_saved_work {
  run while not texts.is_reading_overflow

  loop {
    @is_waiting = false
    news.announce()

    // The overflow is read again when Back brings the page out of the browser's cache. That has
    // begun by the next frame.
    await Window.wait_for(["pageshow"])
    @is_waiting = true
    _ = await Window.next_frame()
    await texts.wait_for_disk()
  }
}
