# Reviews

## 2027-01-08, at 255682c

One bug, and it's a small one. No figure, ending or verdict was wrong.

### Bug: on a phone, the notebook has to be scrolled sideways

- **Input:** in a window of 390 by 800, open "Check the shopkeeper's notebook". It's the same under the first verdict and a retrial's, and at every width tried from 320 to 590.
- **Right answer:** all of a slam's figures can be read by scrolling down. README.md says that from 320 by 200 up, "nothing has to be scrolled sideways", and makes no exception for the notebook.
- **What it did:** the notebook is 580 pixels wide, in a box of 378. "Quality (points)" and "Hop (mm)" are out of sight, so it looks like a table of four columns. Scrolling sideways to the hops takes the tile's number and its player out of sight. At 320 by 200, "Force (N)" is cut off too.

### For the owner to decide

1. **May a raised tile seem to hit the cup?** README.md names this gap. Wedge 12 mm under the back leg, and scroll slowly through tile 10. Just before the slam, Yesenia's 4‑3 goes into one side of the cup and out of the other, and her fist brushes its foot. The opening says "Nobody touched the cup".
2. **May one stroke hide another in Exhibit A?** Where the cup hops out and straight back, only one of the two hops can be made out. With 4 mm under the right leg, Ramón's tile 17 covers all but 4% of Doña Tata's tile 16. With 12 mm there, under a quarter shows of her tiles 4, 12 and 22. Both hops are in their true places, but hers look like his.
3. **Should a tap show a mark's figures?** With emulated touch, neither a tap nor a long press on a dot in Exhibit B showed its tip. README.md only promises that for pointing. It leaves a phone with the cards and the notebook.

### What was tried

All of it was in Chromium, on a development build.

- **The game,** against a separate solver. Every move is legal and as good as any other, and the passes, the qualities and the 24 points are right.
- **All seventeen stories.** I read their remarks, closing cards, findings and verdicts, and looked at their endings, Exhibits A, C and D, and saucers. The notebook's hops add up to each share and to the journey, and every figure in inches is right.
- **Scrolling back,** in every story. Its replay's markup was the same going back, and jumping about, as at 40 stops going forward.
- **Napkins.** I pressed the same one twice, double-clicked, changed the fold on each workbench by mouse and by keyboard, and tried all sixteen squares. I also sorted a retrial's notebook, reloaded, and left the page and came back.
- **Windows.** I skipped to an ending in 18 sizes, from 320 by 200 to 2560 by 1440. In four sizes, no figure breaks across real lines. From 320 to 1130 wide, the scoreboard's words were at least 4 pixels from their borders. I also tried dark mode, reduced motion and turning a phone.
