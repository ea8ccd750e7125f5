# Reviews

## 2027-01-08, at 255682c

One bug, and it's a small one. No figure, ending or verdict was wrong.

### Bug: on a phone, the notebook has to be scrolled sideways

- **Input:** in a window of 390 by 800, open "Check the shopkeeper's notebook". It's the same under the first verdict and a retrial's, and at every width tried from 320 to 590.
- **Right answer:** all of a slam's figures can be read by scrolling down. README.md says that from 320 by 200 up, "nothing has to be scrolled sideways", and makes no exception for the notebook.
- **What it did:** the notebook is 580 pixels wide, in a box of 378. "Quality (points)" and "Hop (mm)" are out of sight, so it looks like a table of four columns. Scrolling sideways to the hops takes the tile's number and its player out of sight. At 320 by 200, "Force (N)" is cut off too.

### For the owner to decide

1. **May a raised tile seem to hit the cup?** README.md names this gap. Wedge 12 mm under the back leg, and scroll slowly through tile 10. Just before the slam, Yesenia's 4‑3 goes into one side of the cup and out of the other, and her fist brushes its foot. The opening says "Nobody touched the cup".
2. **May one stroke hide another in Exhibit A?** Where the cup hops out and straight back, only one of the two hops can be made out. With 4 mm under the right leg, Ramón's tile 17 covers all but 4% of Doña Tata's tile 16. With 12 mm there, under a quarter shows of her tiles 4, 12 and 22. Both hops are in their true places, but hers look like his.
3. **Should a tap show a mark's figures?** With emulated touch, neither a tap nor a long press on a dot in Exhibit B showed its tip. README.md only promises that for pointing. It leaves a phone with the cards and the notebook.

### What was tried

All of it was in Chromium, on a development build.

- **The game,** against a separate solver. Every move is legal and as good as any other, and the passes, the qualities and the 24 points are right.
- **All seventeen stories.** I read their remarks, closing cards, findings and verdicts, and looked at their endings, Exhibits A, C and D, and saucers. The notebook's hops add up to each share and to the journey, and every figure in inches is right.
- **Scrolling back,** in every story. Its replay's markup was the same going back, and jumping about, as at 40 stops going forward.
- **Napkins.** I pressed the same one twice, double-clicked, changed the fold on each workbench by mouse and by keyboard, and tried all sixteen squares. I also sorted a retrial's notebook, reloaded, and left the page and came back.
- **Windows.** I skipped to an ending in 18 sizes, from 320 by 200 to 2560 by 1440. In four sizes, no figure breaks across real lines. From 320 to 1130 wide, the scoreboard's words were at least 4 pixels from their borders. I also tried dark mode, reduced motion and turning a phone.

## 2027-01-08, a second review, at 6058c1a

Two small bugs, and no wrong figure, ending or verdict. The code hasn't changed since the review above, so its bug and its questions still stand.

### Bug 1: in an upright window, the keyboard's focus goes to a hidden button

- **Input:** in a window of 960 by 1000, wedge 12 mm under the left leg. Press Tab, and Enter on "Skip to the ending". Then press Shift+Tab to go back to that button. It's the same at 768 by 1024 and 390 by 800, and on tabbing to it from the first workbench or back from the retrial's notebook.
- **Right answer:** the button comes into view with its focus showing, as it does at 1280 by 800. README.md says that skipping works by keyboard, and a reader has to see what Enter will press.
- **What it did:** the page scrolled until the button was wholly behind the scene, from 478 to 522 pixels down, where the scene covers the top 600. Nothing on the screen showed the focus. The first Tab after wedging is fine.

### Bug 2: Exhibit A's "Start" flag runs off the screen

- **Input:** in a window of 412 by 915, wedge 12 mm under the short front leg, and scroll to "The rings". That's the fold that the page starts with, so it's a likely first try.
- **Right answer:** the whole flag is in view, as the other labels are.
- **What it did:** the window's right edge cut off 11 of the flag's 64 pixels, and the tip of its last T. The T is cut at 360 by 800, 430 by 932 and 1280 by 1024 too. At 390 by 800, only the flag's border is lost.

### For the owner to decide

1. **Should Space and Page Down show every card?** In an upright window, a press scrolls about twice as far as the room under the scene. At 960 by 1000, which is half of a common monitor, paging down from the top never shows 13 of the replay's 33 cards. They include tiles 24 and 25 and "The damage". At 1280 by 800, every card comes into view.
2. **Should the page work in a high-contrast theme?** README.md doesn't say. With forced colors emulated, the four folds look alike whichever is chosen, so only the legs' buttons tell. In a dark theme, the numbers on the axes of Exhibits B and D, and the names on Exhibit C, are dark brown on black and can't be read.
3. **May the cup seem to be in a player's hand?** This is close to the first question of the review above. With 12 mm under the left leg, the cup hops in front of Don Fello's fist on tile 18, and he seems to lift it. Ramón seems to on tile 9, with 12 mm under the back leg. At nine moments of each turn, the cup covered the middle of no other fist in any story.

### What was tried

All of it was in Chromium, on the release build, which `stet release --no-tests` made in 75 seconds.

- **The keyboard.** I tabbed through the page both ways in three sizes of window, and paged through the first replay.
- **Faces.** In the sixteen stories where the cup moves, I stepped through the last three turns and the fall or the relief. The drawn cup and coffee never overlap a drawn head.
- **Exhibit A on a phone.** In all sixteen stories that have it, no label covers another, and only "Start" is cut off.
- **Tips and notebooks.** In the first story, pointing at each mark on Exhibits B, C and D gives its own tip, and scrolling away clears one. A retrial's notebook sorts both ways by each column, and leaves the first notebook alone.
- **Coming back.** After a reload, or Back with and without the browser's cache, the chosen fold and the legs' buttons agree. A reload in the replay returns to the same tile. The site works from a subfolder.
- **Long use and large type.** Eighty napkins in a row left no extra elements or listeners behind. With the browser's type at 24 pixels, the page could still be read at 1280 and 390 wide.
