# Who Spilled the Coffee

This web page investigates one domino game outside a colmado, a corner store in Santo Domingo. The table has a short leg, and each slam hops a cup of coffee along it until the cup falls off. You scroll to replay the game, see the evidence and hear who was to blame. Then you wedge a napkin under a leg, and the same game leads to a different ending.

The page is HTML and SVG, written in Stet. It has only been tried in Chromium.

## Running it

You need Stet and Node 22.15 or later, and the tests need Chromium.

    stet run --watch    # serves the page, and follows your edits
    stet test           # takes about 20 minutes, so name a file to run just its tests
    stet prove          # proves the claims
    stet release        # writes the site to site/dist

## An example

1. Run `stet run`, and open http://127.0.0.1:8080.
2. Scroll through the game. On tile 25, the cup falls onto Don Fello's Sunday hat.
3. Scroll past the four exhibits to the verdict, "It was Yesenia". She moved the cup 31.5 cm of its 77.7 cm, and Ramón, the loudest player, is cleared. Under it, the shopkeeper's notebook lists every slam.
4. Scroll to the workbench, "You fix it". Choose 4 mm, and press "Short front leg". The game starts again.
5. Press "Skip to the ending", and scroll on. This time the cup never moves, and the verdict is "It was the table".

The napkin folds to 2, 4, 6 or 12 mm and goes under any of four legs. So there are seventeen *stories*, counting the first, which has no napkin.

## What's made up

The deal, the players' tempers and the table's constants were picked to make a good story. Every move, chart and caption is worked out from them.

- **The game** is one hand. The winners score every pip that's left, with no bonus for a pass or a capicúa. Each player chooses from their own tiles and what everyone has seen.
- **A play's quality** is how many points better it ends than the worst choice would, with perfect play afterward. A forced play has none.
- **The physics** is a toy. A slam tips the top by its force times its distance from the line that the table rocks on, until the loose leg lands. That distance is rounded down to a millimeter, on the page too. The drawing exaggerates the tilt. The cup hops toward the slam and a little downhill, and falls once its middle is past the edge.

## Rules that are proved

The proofs are about the facts that are worked out for a story. That the page shows those facts in its words and drawings is only tested.

- **The game is legal.** The double six opens, and turns go in order. A player may lay any tile of their own that matches its end, and no other, and may pass only when nothing fits. A laid tile leaves the hand and joins the line, where touching tiles always match. The game ends just when someone is out or nobody can play. The afternoon's own moves are checked against these rules when the page is built.
- **Each story has its own journey.** Each slam acts on the cup once, in order and with that story's napkin, until the cup falls or the game ends. A hop starts where the last one ended, and is measured to the nearest millimeter.
- **A table that wobbles rocks on its taller pair of opposite legs,** with one of the others in the air. A table with no wobble doesn't tip. With 12 mm under any leg, the table still wobbles. With no short leg and no napkin, no slam would move the cup.
- **A story has one of three endings.** It's *spilled* if the cup leaves the table, *cured* if the cup never moves, and otherwise *saved*. Every spill's replay has the fall and the damage, and no other does. Exhibit A, the cup's trail, appears just when the cup has moved.
- **A saved story's closest call** is the tile that left the cup nearest the edge, or the earliest of those in a tie.
- **The blame adds up.** A player's share is the length of their own hops, whichever way they went, and the four shares make the whole journey.
- **So do the percentages and the inches.** If the cup has moved, the percentages make 100. The inches make the journey's nearest tenth, at 25.4 mm to the inch. Each share is rounded down, and those that lost most are rounded up, so a shorter distance never gets the larger figure. In a tie, a spare tenth goes to the player who ranks higher, but a spare point goes to the one who's earlier in the order Doña Tata, Ramón, Yesenia, Don Fello. That the percentages are rounded in that order is only tested.
- **The verdict is fair.** A spill's culprit moved the cup, and nobody moved it farther. The four are ranked by distance, with the culprit first even in a tie. The loudest player has the highest average force, to the nearest newton. In a spill, they're cleared if someone moved the cup farther, and caught if everyone else moved it less.
- **The game on the stage depends only on the point in the replay,** however the reader got there. The page uses no clock, frame loop, random numbers or storage.

The proofs don't rule out the page stopping with an error, or showing one story's facts in another's place.

## Rules that are only tested

The tests compare the page with a separate model of all seventeen stories, and try its layout in a sample of window sizes. They also cover what the proofs take as given: the deal, the score, which slams were played, the legs' heights, how far and which way a slam moves the cup, and its distance to the edge.

### The stories

- The game is skillfully played. With all hands face up, no move could have done a point better.
- A story's replay, exhibits, verdict and scoreboard square agree on its ending, and a spill's replay stops on the tile that caused it.
- A saved story convicts, catches and clears nobody, and its Exhibit D shows the closest call in place of the last tile.
- A cured story clears all four and convicts the table. It has no rings or percentages, and only Exhibit B.
- At 12 mm, each leg spills the cup on a different tile and onto a different thing. Three of the five stories with 12 mm or no napkin clear the loudest player.

### The replay

- Scrolling back undoes everything that scrolling did, and nothing moves while the reader keeps still. If the device asks for reduced motion, each step is one still picture of how it ends.
- A slam that doesn't move the cup isn't a hop. It keeps its card and its notebook row, but has no ring, stroke, block or remark. Only the earliest longest hop earns a bow.
- A card that weighs a choice gives the ends that the play leaves open, the lower first, and the worst tile that could have been played. If that tile fitted two different ends, it says which.
- The tiles lie in one chain, and none on the table touches the cup. A tile slides around the cup on the reader's side, and along the rim if it has to.
- The cup and its coffee stay off every face. Yesenia leans away when the cup comes close.
- The table is drawn standing on the legs that the caption names.
- The dog is awake from the last slam until the street gives way to Exhibit A, or to the end of a cured story's replay.

### The exhibits

- In Exhibit A, a stroke is just as long as its hop. Rings that crowd together are drawn finer and paler. A table with no wobble has no seesaw, and the exhibit shows which way it leans.
- Once Exhibit A has settled, its flags, labels and ruler are wholly in view and clear of each other, and each line ends at its true place. "Start" stands above its place, and "Over!" or "Safe" hangs below.
- No dot in Exhibit B covers another. One that's moved aside has a line to a pin at its true place.
- Pointing at a mark in Exhibit B, C or D gives its figures. A tap doesn't, so a phone has them only in the cards and the notebook.
- Inches appear under the centimeters in Exhibit C, where a screen reader hears them too, and a spilled or saved verdict's sentence quotes them in brackets. Everything else is metric.
- A line never breaks between a number and its unit, which may be points, hops or tiles, or between "tile" and its number.

### The napkin

- Both workbenches share one fold, which starts at 12 mm. Choosing another changes no story and doesn't scroll, and the workbench's table keeps the napkin that was wedged. A leg shows as pressed only if the chosen fold is under it.
- A napkin's leg is always named with its fold. The napkin shows under its leg, and a thicker one is drawn thicker. The top hides the back leg, so that one has an inset, on the workbench and in the replay.
- A napkin's story is added below the first, and wholly replaces the last napkin's.
- The scoreboard appears with the first napkin, and its trails share one scale. A square gives nothing away until its napkin has been wedged. Pressing one chooses its fold and wedges it.
- "Skip to the ending" only scrolls, to the last tile's card, just before the slam. With reduced motion, the still picture there already shows what the slam did.
- Scrolling back leaves the napkin, the fold and the scoreboard alone, and a reload forgets them.

### Windows and keyboards

- The smallest window is 320 by 200. The table is always at least 100 pixels wide, nothing has to be scrolled sideways, and the opening, the tally, the cards and the buttons are neither cut off nor on top of each other.
- The cards pass beside the scene, or under it in an upright window. In a window up to 624 wide they take turns with it, unless the window is upright and over 464 high. There each card passes over the scene at its usual size, and then its step plays.
- In a window up to 320 high, the tally stands beside the scene and leaves out the hands.
- In a window 390 wide, Exhibit B's numbers and Exhibit C's inches are at least 10 pixels high, and the inches touch no bar or other figure. A square's words are at least 3 pixels from its border.
- The notebook is a table at every width, in type of at least 12 pixels, and each column sorts both ways without moving the page. Its columns close up in a window up to 704 wide.
- The workbenches, the scoreboard and the skip work by keyboard and by touch. A control that the keyboard reaches comes into view from either direction, uncovered and with its focus mark. One that's taller than the window shows in part.
- Page Down, Page Up and Space pass over no card. A press scrolls over half of the cards' room and no more than all of it. In an upright window that's the room under the scene, even on the rest of the page.

## Limits

- The drawing may show the cup in front of a fist, a raised tile or a tile that lies behind it.
- In Exhibit A, a hop may cover an earlier one.
- Turning a phone may shift the reader's place.
- In a high-contrast theme the chosen fold isn't marked, and in a dark one some of the exhibits' words can't be read.
- The tests use whichever fonts the machine has, and compare shapes and styles, not pixels. They can't see a line break or a sign swing, so they read the spaces and the style sheets instead.
- Some details have only been looked at, and have no test. Among them are the faces, the gestures, the lettering, the size of the cards' words and the notebook's figures, and the focus in a window under 330 wide.

## The code

It's all in site/src, and app.stet puts the page together. The first three folders have no vars or views, and hold the claims about the story.

| Folder | What's in it |
|-|-|
| dominoes | The rules, the players' strategy, the judge and the afternoon's game |
| physics | The table, the cup's journey and the line of tiles |
| story | The ending, the blame, the words and figures, and what happens at each scroll position |
| paint | The cup, the tiles, and a brush alphabet that was drawn for this page |
| scene | The street and everyone in it |
| charts | The exhibits' charts, the verdict's saucer and the scoreboard's trails |
| chapters | The sections of the page, with the replay's three layouts in replay.css |
| page_tests | The tests of the page, in a file for each part or rule |
| testing | The separate model, in answers.tests, and the tests' helpers |

The page uses Stet's look, its tooltips, and extra/data_table for the notebook. It leaves out that table's cards on a phone, since a screen reader would get their figures with no headings. The scoreboard isn't a data_table, since it's a grid of buttons with no records to sort or filter. None of Stet's other parts has a job here.
