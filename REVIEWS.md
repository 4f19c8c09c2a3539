# Reviews

## 2027-01-08, at 2301952

Three small bugs, and none of them loses work. All was tried in headless Chromium on the built site, with touch and a slow processor emulated, and on no real phone.

### Bugs, worst first

1. **On a slow phone, a double tap on Remove it or Cancel also presses the line beneath.**
   - Input: The Spring's logbook has 1,000 lines in progress, nos. 1 to 1000, and no. 5000 is on show. Use 375×667 with touch, and slow the processor 4 times (`Emulation.setCPUThrottlingRate`). Press no. 1's Remove. Double tap just inside the left edge of Remove it, with 0.19 s from one touch to the next, and without waiting for the page between them.
   - Right: no. 1 goes, the logbook stays open, and no. 5000 stays on show. README.md says "A double click counts as one press" and "The logbook stays open", and that removing a survey "never changes which one is on show".
   - Seen, 5 times in 5: the first tap says yes, and then the second, whose click count is 2, opens no. 7 and closes the logbook. In the middle of Remove it, the second tap asks "Remove no. 7 from the logbook?" instead. A double tap on Cancel, which should change nothing, opened no. 6, 3 times in 5.
   - It didn't happen with a mouse, or at full or half speed. With 100 lines it took 6 times slower and 0.39 s between touches. A double tap on Remove never removed anything.
2. **With storage full, the bare address opens an earlier survey.**
   - Input: open The Spring's no. 1, ink 3×4 in A1, and fill the storage as test/logbook.py does. Open `?reach=gorge&survey=12`, press H twice, and then open `/`.
   - Right: The Gorge's no. 12, since an address with no reach or number "opens the survey last opened in any tab". README.md only excepts a crash.
   - Seen: The Spring's no. 1, with no message.
3. **Back and Forward don't always withdraw the question about starting over.**
   - Input: load `?reach=beck&survey=3`, and then `?reach=spring&survey=1` from the address bar of the same tab. Ink 3×4 in A1, and press Start over. Go Back, and then Forward.
   - Right: no question, since README.md says "Going Back or Forward withdraws the question".
   - Seen: it's still open, and a yes still rubs the survey out. It's the right survey, and Undo brings the work back. Remove's question stays in the same way.

### For the owner to decide

- **Two tabs' moves at the same moment lose one, with no message.** README.md names this gap. With two tabs scripted to ink different cells in the same millisecond, one entry was lost 12 times in 12. One person could hardly do that by hand.
- **A damaged record loses its finish, with no message.** README.md says that it "costs only its own survey". With its saved text cut short, a finished survey opened blank, as if it had never been played.
- **In Pencil, a double click on a pair leaves no mark,** since it pencils the pair in and out again. "A double click counts as one press" may be meant only for the tools.

### What else was tried, and held

- 18,000 puzzles, 3,000 in each reach and up to no. 1,000,000,000. All were set, and a separate solver finished each by the allowed reasoning. Only The Spring's nos. 415 and 2289 were the same.
- Following hints to the finale in 18 surveys, three in each reach. The answers and the counts of hints were right.
- 1,200 random steps in two tabs, against a model: ink, erase, hint, Undo, Redo, Start over, Remove, opening and reloading.
- Killing the browser after moves, a hint, a removal and a finish. All four came back, though the board is blank for the first 0.2 to 0.3 s.
- A removal that's missed by a page in the Back cache, and a yes to a question that has gone stale there.
- Odd links and typed numbers, Back by keyboard alone, a held Enter, mouse double clicks up to 0.9 s apart, dark mode, and windows from 320×568 up.

## 2027-01-08, a second look, at 273e46e

Four more bugs. The first two can lose saved work, and both depend on timing. All was tried in headless Chromium on the released site, with touch, zoom and a slow processor emulated, and on no real phone. The code hasn't changed since the review above, so its three bugs weren't tried again.

### Bugs, worst first

1. **With storage full or after a crash, a press just as the page opens wipes the survey's saved work, its finish or its hints.**
   - Input: open The Spring's no. 1, and fill the storage as test/logbook.py does. Ink A1 3×4, A2 2×1, B3 2×4, C1 1×1 and C2 2×2, and wait a second. Slow the processor 4 times (`Emulation.setCPUThrottlingRate`), and load the survey's address again. At the first paint, while the board is still blank, press 3×3 in the table, without waiting for the page.
   - Right: the five entries stay, whether the press is made or dropped. README.md says "Opening a survey, by any route, loses no work and no finish", "A finished survey's record never changes", and that reloading never lowers the count of hints.
   - Seen, 4 times in 4: only B2's 3×3 is left, even after a reload, and there's no message.
   - If the survey had been finished first, "Finished unaided." became "No. 1: in progress", with only B2 written, 3 times in 3.
   - If it had four hints, and the early press was on Hint, the finale said "Finished with 1 hint.", 3 times in 3. With a later press it says 5.
   - With room in storage, kill the browser a second after the five entries, start it again, and press in the same way. They were lost 2 times in 3 when slowed, and 1 in 2 at full speed. With 1,000 other surveys saved, it didn't happen in 5 tries.
   - It takes a press within about 0.3 s of the first paint, or 0.1 s at full speed. No later one lost anything.
2. **On a slow phone, a double tap that opens a survey also writes in it, and can replace its ink.**
   - Input: use 390×844 with touch. Ink 3×3 in G5 of The Gorge's no. 2, and then open Otter Pool's no. 1. Open the list of reaches, and slow the processor 4 times. Double tap The Gorge at (64, 658), with 0.25 s from one touch to the next, and without waiting for the page between them.
   - Right: The Gorge's no. 2 opens as it was left. README.md says "A double click counts as one press", and that opening a survey loses no work.
   - Seen, 5 times in 5, and also when slowed only 2 or 3 times: the second tap presses the yellow 3 in the table. G5's ink becomes a lone depth, and that's saved. At (164, 655), it inked 3×3 in a survey that had been blank.
   - The finale does it too. At 844×390, with The Gorge's no. 10 last opened there, a double tap on On to The Gorge at (443, 366) wrote a wrong depth of 8 in B2.
   - It didn't happen at full speed, or with a mouse on the list. It's like the first bug of the review above, but it needs no long logbook, and it changes work.
3. **Zooming in shrinks the board, and at 400% there's none.**
   - Input: open any survey in a 1280×720 window, and zoom in. That was emulated as 427×240 at 3 pixels to one, and 320×180 at 4.
   - Right: a board that can be played, even if it takes scrolling. By README.md these windows count as sideways phones, where the board is in view with the table. It allows smaller cells, but not none.
   - Seen: The Spring's cells are 157 screen pixels wide at 100%, 127 at 200%, and 42 at 300%. At 400% the board has no width, and no scrolling shows it. A 1280×1024 window does the same at 400%.
4. **After the browser's graphics are reset, the stream and its banks stay missing.**
   - Input: start Chromium with `--enable-gpu --use-angle=swiftshader --enable-unsafe-swiftshader --ignore-gpu-blocklist --enable-gpu-rasterization`. Open the page, and send `Browser.crashGpuProcess`, which stands in for a driver's reset.
   - Right: the whole picture comes back, since the browser restores all four canvases.
   - Seen, 3 times in 3: the cells lie on plain green, and the cross section has no valley behind it. That lasts through opening another survey in the reach, until the window is resized. The puzzle can still be played.

### For the owner to decide

- **The notice that nothing can be saved covers the table on a phone.** At 375×667, with the site's storage blocked, it lies over the lower pairs and takes their taps until it's dismissed. README.md leaves toasts out for that reason. Once dismissed, it stays away.

### What else was tried, and held

- Real saves from the three earlier editions, each built from its commit and played at one address. Work, finishes and counts all came through, as they did through a rollback to the last edition and forward again.
- 675 random steps in two tabs, against a model of the history and of which survey was last opened: Back, Forward, links, bare and broken addresses, reloads, the logbook, choosing a reach and finishing.
- The words of 1,412 hints, in 72 surveys with lone depths and pencil marks scattered in. A separate checker found each statement true and enough for its conclusion, and each hint wrote what it said. None was cut off at 375×667.
- Storage blocked by the browser's own setting: the page says so, keeps the work while the tab lasts, and asks before it's left. With storage full, a page from the Back cache saw another tab's finish.
- 27 window sizes up to 2560×1300, in play, in the reaches and the logbook, and at the finale. A button was out of reach only where bug 3 leaves no board. High contrast and a 24 px font were looked at too.
- Caps Lock, Russian and French keyboards' keys, keys after the focused button is disabled, and 300 steps of Undo.
- 149 Gorge surveys each opened within a third of a second. Memory stayed at about 5 MB through a whole crossing and two minutes more.
