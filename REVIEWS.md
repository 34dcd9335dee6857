# Reviews

## 2027-01-08, at 9661386

I found one small bug, and none in the key's rules or in the files. Sizes below are Width × Depth × Height.

### What I tried

All of it was on the built site, in Chromium.

- About 2,700 random steps of answering, changing and undoing, against a separate model of the key. They met about 60 calls to tear and 250 ties.
- About 2,400 random sizes over all fourteen plates, with many at a limit. I checked each file for lines that cross or repeat, for glue or holes off the blank, and against the plate's caption. I checked the dimension lines too, and folded and turned the model.
- Odd entries (".5", "0,5", "1e2", "100 mm", huge numbers), damaged links, and the site in a folder with a space and an accent in its name.
- Every named plate at nearly its largest size, with every mark matching and then differing, on a screen 320 pixels wide and on Letter paper.
- Double clicks on the replies, the checks, Draw it, Clear measurements, Change and Undo, in windows from 360 to 1920 pixels wide.

### Bugs

**1. A double click on Undo throws the whole sample away.**

- **Input.** In a window of 1024 × 768, answer "A peaked roof with a handle". Say that Floor differs, and draw 180 × 100 × 120 with Board 0.6. Change Shape to "A band, open at both ends". Double-click **Undo**.
- **Right answer.** The gable carrier, with her check and her size, as after one click. README.md says that Undo brings checks back, and that measurements outlast it. A double click on a reply already counts once.
- **What it did.** It showed the first question, at `?answers=`, with no answers, checks or measurements, and no message. The browser's Back restores them, if she thinks of it.
- **Where else.** It did the same with a crash lock at each width that I tried from 768 to 1200, and at 360 when there were no checks, but not at 390, 600, 1280 or 1440. At 1280 × 800, a double click on Body's **Change**, under a named snap lock, opens the Tuck and seal plate and not the question. That one loses nothing.

### For the owner to decide

1. **Should Download wait until what she has typed is drawn?** Draw a sleeve at 100 × 40 × 60 with Board 0.5, type Width 120 and Board 1, and download without pressing Draw it. The file is for the old size, and nothing points that out. Its name and notes do give that size, but the name has no board in it.
2. **Which files should say "Don't copy this pattern as it stands."?** This adds to the open question in README.md. Answer "A band, open at both ends", and download the crash lock. Its plate says "✗ differs" for Shape, but its file has no warning, and reads just like one for a style that still fits. Yet if she says that a gable's Floor differs, the crash lock's file has the warning and its plate doesn't.
3. **Should her checks show on other plates?** On a gable carrier, say that Header matches and Floor differs, and open Snap-lock bottom. It says "✓ matches" and "✗ differs" for those marks, without the buttons. That's true of her sample, but the tickets say "Other styles' plates stay as they are" and "Matches and Differs stay on the named plate alone".
4. **Should the plate or the file give the cautions that only README.md has?** A four-corner tray of 60 × 100 × 50, whose walls overlap when they lie down, and a six-corner box of 200 × 150 × 60 with Board 3, whose lid may be tight, get only the usual "Cut a trial before production." The allowances are settled, but she won't see README.md. Likewise, a straight tuck's file says "Confirmed: every field mark matches." and has its lids on the front, though no mark asks whether hers are on the back.

## 2027-01-08, at 37b6974

A second look, where the review above didn't go. I found one small bug, in the ink-and-pencil pattern. The code is the same as above, so that review's bug and questions still stand.

### What I tried

All of it was on the built site, in Chromium.

- The drawings, by eye, against their words: the replies to the twelve harmless questions, and each plate's lookalikes, measuring diagram and pattern at her size. For the two ties between trays, I compared the ink and pencil with each style's own pattern.
- The keyboard alone, and touch on a phone. Back and Forward through checks, sizes, refusals, changes and other plates, with some entries typed but not drawn.
- Letting go of the model outside its frame, and drawing or leaving the plate while it folds.
- All fourteen plates on A4, with and without her size, and each question on a screen 320 pixels wide.
- Forty downloaded files, with the longest notes, opened as pictures. Each was at true size, with nothing cut off and its notes clear of the blank.
- Double clicks and taps on the other links, in eight sizes of window. None lost anything. At 1366 × 650, one on a gable's **Start a new sample** also opens the Roll-end tray plate, much as in the bug above.

### Bugs

**1. A tray's base is inked as certain, with no sign of the slots that it may need.**

- **Input.** Answer "A tray with no lid", and then Can't tell twice. Four-corner tray and Roll-end tray still fit.
- **Right answer.** The roll-end tray's base has four slots, and the four-corner tray's has none. So the slots should show in pencil, or else the base should. SPEC.md says that what's doubtful stays in pencil, and README.md has the owner's rule: "A wall whose creases or slots differ isn't shared, since she would draw it differently."
- **What it did.** It inked a plain base, with no slots in ink or pencil, and said "They share every inked panel, so you can start redrawing those." The locking tabs are there in pencil, with nothing to lock into. If she copies that base for a roll-end tray, its walls won't lock. The slots appear if she points at that style's miniature, and its plate has them.
- **Where else.** Answer "A closed box" and "No such seam: walls rise from the base", and then Can't tell four times. The same happens between Six-corner box and Roll-end tuck top.

### For the owner to decide

1. **Should she be able to start a new sample when she has a size and no answers?** With no answers, open Open sleeve, draw 100 × 40 × 60 with Board 0.5, and go back to her sample. That looks just like a fresh start, with no word of the size and no **Start a new sample**. If she picks up her next carton, and answers "A tray with no lid" and "No slanting creases", the roll-end tray is drawn at the sleeve's size, ready to download. The fields and the caption do give that size.
2. **Should a roll-end style have a limit, or a caution, when it's higher than it's wide?** A roll-end tray of 60 × 200 × 80 with Board 1 is accepted. Its inner walls are longer than the tray is wide, so they can't swing down into it without bending. Near the end of the fold, the model shows one coming out through the opposite wall. README.md has no caution about this.
3. **Should a lid be inked when its size depends on the style?** In the second tie of bug 1, the lid is inked, and she's told that she can start redrawing it. At 200 × 150 × 60 with Board 2, it's 203 wide for the six-corner box and 185 for the roll-end tuck top. They only agree at stock size.
4. **Should the hang tab's pattern say that one glue patch is on the back?** The pattern is "printed side up", and its other patch is glued on that side. But the header's lining folds back on itself, so its glue belongs on the unprinted side. The plate and the file mark both patches alike.
