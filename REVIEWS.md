# Reviews

The four bugs below have since been fixed, and the owner has settled the four questions. README.md has the rules as they now stand.

## 2027-01-08, of 96d6e39

Two bugs, neither serious. No panic, and no drop or penny unaccounted for.

I played the page in Chromium in real time, by mouse, touch and keys, at laptop and phone sizes. I tried double clicks and a held Enter on "Take down", repeated Escape in the daybook and on receipts, a full disk quota, two tabs handing back and tearing out the same entry, entries cut short, a daybook of 198 entries, 40 changes of paper, and a saucepan with all 32 holes. On the rules alone, I hung a pan for each of 26 leaks, and played 60 random games of 250 moves, recounting the drops and checking for overlaps after each move. Every drop landed.

A double click doesn't take down two pans, as the last ticket's note feared: the second press is ignored.

### Bugs

**1. "Hang a pan" ignores a leak in a wall.**

- Input: on the first saucepan, solder every hole but "Left wall", and press "Hang a pan".
- Right answer: the milk pan hangs under that leak. README.md says "Hang a pan to catch the drips", and that a pan is hung "as nearly as it can be under an uncaught leak". There's room: once I had dragged its rim to about (250, 380), it caught every drip.
- What it did: it hung the pan under the middle of the saucepan, at (450, 500), as if nothing leaked. Twenty seconds later the pan was "Empty", and 52 more drops were on the paper. It's the same for each of the ten wall holes that I tried, and every saucepan comes with two or more. With both of the first saucepan's wall holes leaking, all four pans together caught 6 drops while 62 reached the paper.

**2. A daybook entry whose painting is cut short passes as sound.**

- Input: hand a saucepan back, cut its stored file (3,977,933 bytes, in IndexedDB) to half its length, reload, and open the daybook. I made this damage by hand, and found no way for the page to cause it.
- Right answer: "1 entry couldn't be read." README.md says that an entry that's damaged "is counted at the top of the daybook, and otherwise left out". It does say so if the file is cut to 100 bytes.
- What it did: it listed the entry with a whole thumbnail and no warning. Opened, the painting's lower half is blank, and "Download the painting" saves a broken PNG of 1,934,310 bytes, also without a warning.

### For the owner to decide

1. **Should an overflow take a fair share of each stuff?** When tipped-back soup doesn't fit, whole ingredients go over the rim, and which ones depends on the moment of the press. I soldered the first saucepan, filled the four other pans with 980 tomato, and handed it back, tipping. In three runs, about a third of a second apart in kitchen time, it returned 864, 1,316 and 830 drops, and paid 19d, 26d and 19d. The first verdict had lost the saffron and the spinach, and the third the beet. The question that offers to tip doesn't say that it will overflow.
2. **Should barley that's poured in the soup undo a sound mend?** Seal a floor hole at (420, 310) with dough, let it bake, and pour 20 grains at (420, 299), inside the pan. The first grain replaces the dough and unseals the hole, and 14 grains fall through to the paper. README.md allows each step, but it looks just like the barley that fell through solder.
3. **Should a damaged entry be removable?** It isn't listed, so it can't be torn out, and its warning stays until the site's data is cleared. If it's the only entry, the daybook also says "Nothing is entered yet."
4. **Should "Take down" spill without asking?** This is README.md's open question. One press on a milk pan that had caught about 60 drops of his soup put its contents on the paper, which marks the painting and loses those drops to the bill. There's no way back.

## 2027-01-08, of 90c79c3

Two more bugs: a panic that loses a whole job's painting, and a layout that traps a small phone. The code hasn't changed since the review above, so its bugs and questions still stand.

I looked where that review didn't, mostly with the released site in Chromium. I tried a lost connection, phones held sideways, dark mode, Back and Forward, storage that's blocked or cleared while the page is open, a finger held on the sheet as the receipt appears, a held Enter on four buttons that open a dialog, and a verdict of 13 flavors on a narrow phone. I also made 438 random moves on the page, with lunch, pauses, the tongs and resizing among them, and the ledger added up after each. On the rules alone, I tried each material on each hole of the four saucepans, soldered them at several speeds, and hung a pan under 18 leaks of a saucepan that had been moved. The pan caught the drips wherever there was room below.

### Bugs

**1. If the connection is down when a new sheet is laid, the page panics, and that sheet's painting is lost.**

- Input: serve the site from `stet release` with no caching headers, and open it. Hand the first saucepan back, cut the connection, and close the receipt. Restore the connection three seconds later, let the second saucepan drip, and hand it back.
- Right answer: the drips paint the sheet, as they did the first. SPEC.md says "Whatever escapes soaks into the paper", and README.md that each stain is painted. The page had already loaded and painted, and nothing says that it needs the network again. At the least, it should paint once the connection is back, and not enter a blank as the painting.
- What it did: it panicked with "the paints couldn't be loaded", and showed only "Something went wrong." The kitchen went on. Twenty seconds after the connection was back, the ledger had 450 drops on the paper, and not one pixel was painted. The receipt said "Entered in the daybook." of a blank sheet titled "Study in beet and blue cabbage". Painting only began again with the next sheet.
- It depends on the host. It also happens with `Cache-Control: no-cache`. It didn't happen when the files were served as `immutable` for a year, or under `stet run --watch`. README.md asks nothing of a host.

**2. On a small phone held sideways, the sheet fills the screen, and the page can't be scrolled off it.**

- Input: open the page on a touch screen of 667 by 375, and flick the title gently upward to look for the shelves. The page stops 231 pixels down. Now swipe up or down. I used Chromium's touch emulation, and not a real phone.
- Right answer: the shelves, the buttons and the notebook can be reached, as they can at 844 by 390, where the sheet fits the screen. The tickets say that it "must work on a phone".
- What it did: the sheet is 647 pixels square, and nothing else is in view. Six swipes, up and down, didn't scroll the page at all, though four began in the 10-pixel margins. Each poured 13 drops of cheese instead, which can spoil the soup or the painting. Pause is out of reach, so the soup drains meanwhile. Only a hard flick from the title gets past the sheet. At 640 by 360 the sheet is 620 pixels square, and swipes pour in the same way.
