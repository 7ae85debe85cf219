# Reviews

## 2027-01-08, of 96d6e39

Two bugs, neither serious. No panic, and no drop or penny unaccounted for.

I played the page in Chromium in real time, by mouse, touch and keys, at laptop and phone sizes. I tried double clicks and a held Enter on "Take down", repeated Escape in the daybook and on receipts, a full disk quota, two tabs handing back and tearing out the same entry, entries cut short, a daybook of 198 entries, 40 changes of paper, and a saucepan with all 32 holes. On the rules alone, I hung a pan for each of 26 leaks, and played 60 random games of 250 moves, recounting the drops and checking for overlaps after each move. Every drop landed.

A double click doesn't take down two pans, as the last ticket's note feared: the second press is ignored.

### Bugs

**1. "Hang a pan" ignores a leak in a wall.**

- Input: on the first saucepan, solder every hole but "Left wall", and press "Hang a pan".
- Right answer: the milk pan hangs under that leak. README.md says "Hang a pan to catch the drips", and that a pan is hung "as nearly as it can be under an uncaught leak". There's room: once I had dragged its rim to about (250, 380), it caught every drip.
- What it did: it hung the pan under the middle of the saucepan, at (450, 500), as if nothing leaked. Twenty seconds later the pan was "Empty", and 52 more drops were on the paper. It's the same for each of the ten wall holes that I tried, and every saucepan comes with two or more. With both of the first saucepan's wall holes leaking, all four pans together caught 6 drops while 62 reached the paper.

**2. A daybook entry whose painting is cut short passes as sound.**

- Input: hand a saucepan back, cut its stored file (3,977,933 bytes, in IndexedDB) to half its length, reload, and open the daybook. I made this damage by hand, and found no way for the page to cause it.
- Right answer: "1 entry couldn't be read." README.md says that an entry that's damaged "is counted at the top of the daybook, and otherwise left out". It does say so if the file is cut to 100 bytes.
- What it did: it listed the entry with a whole thumbnail and no warning. Opened, the painting's lower half is blank, and "Download the painting" saves a broken PNG of 1,934,310 bytes, also without a warning.

### For the owner to decide

1. **Should an overflow take a fair share of each stuff?** When tipped-back soup doesn't fit, whole ingredients go over the rim, and which ones depends on the moment of the press. I soldered the first saucepan, filled the four other pans with 980 tomato, and handed it back, tipping. In three runs, about a third of a second apart in kitchen time, it returned 864, 1,316 and 830 drops, and paid 19d, 26d and 19d. The first verdict had lost the saffron and the spinach, and the third the beet. The question that offers to tip doesn't say that it will overflow.
2. **Should barley that's poured in the soup undo a sound mend?** Seal a floor hole at (420, 310) with dough, let it bake, and pour 20 grains at (420, 299), inside the pan. The first grain replaces the dough and unseals the hole, and 14 grains fall through to the paper. README.md allows each step, but it looks just like the barley that fell through solder.
3. **Should a damaged entry be removable?** It isn't listed, so it can't be torn out, and its warning stays until the site's data is cleared. If it's the only entry, the daybook also says "Nothing is entered yet."
4. **Should "Take down" spill without asking?** This is README.md's open question. One press on a milk pan that had caught about 60 drops of his soup put its contents on the paper, which marks the painting and loses those drops to the bill. There's no way back.
