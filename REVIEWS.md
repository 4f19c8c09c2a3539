# Reviews

## 2027-01-08, at 2301952

Three small bugs, and none of them loses work. All was tried in headless Chromium on the built site, with touch and a slow processor emulated, and on no real phone.

### Bugs, worst first

1. **On a slow phone, a double tap on Remove it or Cancel also presses the line beneath.**
   - Input: The Spring's logbook has 1,000 lines in progress, nos. 1 to 1000, and no. 5000 is on show. Use 375×667 with touch, and slow the processor 4 times (`Emulation.setCPUThrottlingRate`). Press no. 1's Remove. Double tap just inside the left edge of Remove it, with 0.19 s from one touch to the next, and without waiting for the page between them.
   - Right: no. 1 goes, the logbook stays open, and no. 5000 stays on show. README.md says "A double click counts as one press" and "The logbook stays open", and that removing a survey "never changes which one is on show".
   - Seen, 5 times in 5: the first tap says yes, and then the second, whose click count is 2, opens no. 7 and closes the logbook. In the middle of Remove it, the second tap asks "Remove no. 7 from the logbook?" instead. A double tap on Cancel, which should change nothing, opened no. 6, 3 times in 5.
   - It didn't happen with a mouse, or at full or half speed. With 100 lines it took 6 times slower and 0.39 s between touches. A double tap on Remove never removed anything.
2. **With storage full, the bare address opens an earlier survey.**
   - Input: open The Spring's no. 1, ink 3×4 in A1, and fill the storage as test/logbook.py does. Open `?reach=gorge&survey=12`, press H twice, and then open `/`.
   - Right: The Gorge's no. 12, since an address with no reach or number "opens the survey last opened in any tab". README.md only excepts a crash.
   - Seen: The Spring's no. 1, with no message.
3. **Back and Forward don't always withdraw the question about starting over.**
   - Input: load `?reach=beck&survey=3`, and then `?reach=spring&survey=1` from the address bar of the same tab. Ink 3×4 in A1, and press Start over. Go Back, and then Forward.
   - Right: no question, since README.md says "Going Back or Forward withdraws the question".
   - Seen: it's still open, and a yes still rubs the survey out. It's the right survey, and Undo brings the work back. Remove's question stays in the same way.

### For the owner to decide

- **Two tabs' moves at the same moment lose one, with no message.** README.md names this gap. With two tabs scripted to ink different cells in the same millisecond, one entry was lost 12 times in 12. One person could hardly do that by hand.
- **A damaged record loses its finish, with no message.** README.md says that it "costs only its own survey". With its saved text cut short, a finished survey opened blank, as if it had never been played.
- **In Pencil, a double click on a pair leaves no mark,** since it pencils the pair in and out again. "A double click counts as one press" may be meant only for the tools.

### What else was tried, and held

- 18,000 puzzles, 3,000 in each reach and up to no. 1,000,000,000. All were set, and a separate solver finished each by the allowed reasoning. Only The Spring's nos. 415 and 2289 were the same.
- Following hints to the finale in 18 surveys, three in each reach. The answers and the counts of hints were right.
- 1,200 random steps in two tabs, against a model: ink, erase, hint, Undo, Redo, Start over, Remove, opening and reloading.
- Killing the browser after moves, a hint, a removal and a finish. All four came back, though the board is blank for the first 0.2 to 0.3 s.
- A removal that's missed by a page in the Back cache, and a yes to a question that has gone stale there.
- Odd links and typed numbers, Back by keyboard alone, a held Enter, mouse double clicks up to 0.9 s apart, dark mode, and windows from 320×568 up.
