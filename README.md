# Who Spilled the Coffee

A scrolling investigation of one domino game outside a Santo Domingo colmado, and of the cup that it walked off a wobbly table.

Scroll to replay the game, see the evidence and hear the verdict. Then fold a napkin to 2, 4, 6 or 12 mm, wedge it under any leg, and scroll or skip through the same game to a different ending. A scoreboard keeps the ones that you've tried. Point at a mark on a sign for its figures, or open the shopkeeper's notebook for every slam. If your device asks for reduced motion, each step is a still picture.

It's HTML and SVG, written in Stet. Stet's pages are experimental, and this one has only been tried in Chromium.

    stet run --watch    # serves the page
    stet test           # needs Node 22.15 or later, and Chromium
    stet prove
    stet release        # writes the site to site/dist

## What a reader can expect

- **A story has one of three endings.** It's *spilled* if the cup leaves the table, and only then is a neighbor convicted. It's *saved* if the cup moves but stays on, and then nobody is convicted, caught or cleared. It's *cured* if the cup never moves, which clears all four and convicts the table.
- **A saved story's Exhibit D is the closest call:** the tile that left the cup nearest the edge, the earliest in a tie. A cured story has no rings, no percentages, and only Exhibit B.
- **A table with no wobble doesn't tip,** and has no seesaw. If it leans, Exhibit A shows which way.
- **A slam that doesn't move the cup isn't a hop.** It keeps its card and its notebook row, but has no ring, stroke, block or remark. Only the earliest longest hop earns a bow.
- **In Exhibit A, a stroke is as long as its hop,** and nothing is added to its ends. Where the hops are so short that the rings crowd together, they're drawn finer and paler, so that each is still a ring.
- **Once Exhibit A has settled, its flags, labels and ruler are wholly in view,** and no label covers another. "Start" stands above its place, and "Over!" or "Safe" hangs below.
- **Inches are given in two places:** under the centimeters on Exhibit C's sign, where a screen reader hears them too, and in brackets in a spilled or saved verdict's sentence. Everything else is metric, and so is all of a cured story. In a window 390 wide, the sign's inches are at least 10 pixels high, and touch no bar or other figure.
- **The four shares add up to the whole journey, in inches too.** The journey is rounded to the nearest tenth, at 25.4 mm to the inch. Each share is rounded down, and then those that lost most are rounded up until the four add up. In a tie, the one higher on the sign goes first. So a share needn't be at its nearest tenth, but in one story a shorter distance never gets more. The verdict and a screen reader give the sign's figures.
- **A line never breaks inside a figure.** A number stays with its unit, which may be points or hops, and with "tile" or "tiles".
- **Both workbenches share one fold,** which starts at 12 mm. Choosing another changes no story and doesn't scroll, so the table on the workbench keeps the napkin that was wedged. A leg shows as pressed only if the chosen fold is under it.
- **A napkin's leg is always named with its fold,** and a thicker napkin is drawn thicker.
- **The scoreboard appears with the first napkin.** A square is tried once its napkin is wedged, and gives nothing away until then. Pressing one chooses its fold and wedges it. In a window 390 wide, a square's words are at least 3 pixels from its border.
- **"Skip to the ending" only scrolls,** to the last tile's card, just before the slam. With reduced motion it stops at the same place, where the step's one still picture already shows what the slam did.
- **No tile touches the cup.** If the cup is in its way to the line, a tile slides around it, on the reader's side, and along the rim if it has to.
- **The smallest window is 320 by 200,** which is 1280 by 800 at 400% zoom. The table is always at least 100 pixels wide, and nothing has to be scrolled sideways.
- **In a small window, the cards take turns with the scene.** Each passes over it at its usual size, and then its step plays. That's a window up to 624 wide, unless it's upright and over 464 high. In any window up to 320 high, the tally stands beside the scene and leaves out the hands.
- **Page Down, Page Up and Space pass over no card.** In an upright window, a press scrolls no farther than the room under the scene, so it's that short on the rest of the page too.
- **A control that the keyboard reaches comes into view,** uncovered and with its focus mark, from either direction. One that's taller than the window, as the notebook may be, shows in part.
- **The notebook is a table at every width,** in type of at least 12 pixels. Up to 704 wide its columns close up, and each still sorts both ways.
- **The back leg's napkin is shown in an inset,** on the workbench and in the replay, since the top hides that leg.
- **The dog is awake** from the last slam until the street gives way to Exhibit A, or to the end of a cured story's replay.
- **The cup and its coffee stay off every face.** Yesenia leans away when the cup comes close.
- **No dot in Exhibit B covers another.** One that's moved aside has a line to a pin at its true place. In a window 390 wide, their numbers are in at least 10-pixel type.
- **A card that weighs a choice** gives the ends that the play leaves open, the lower first, and the worst tile that could have been played. If that tile fitted two different ends, it says which.
- **Scrolling back leaves the napkin, the fold and the scoreboard alone,** since choosing them wasn't scrolling. A napkin's story is added below the first, which stays as it was.
- **A reload forgets the napkin,** the fold and the scoreboard.
- **Turning a phone may shift the reader's place.**

## Limits

- The drawing may show the cup in front of a fist or a raised tile.
- In Exhibit A, a hop may cover an earlier one.
- Tips need a pointer. On a phone, the notebook has the figures.
- In a high-contrast theme, the chosen fold isn't marked, and in a dark one some of the signs' words can't be read.

## What's made up

The deal, the players' tempers and the table's constants were picked to make a good story. The moves, hops, charts and figures are worked out from them.

- **The game** is one hand. The double six opens, and the winners score every pip that's left, with no bonus for a pass or a capicúa. Each player chooses from their own tiles and what everyone has seen.
- **A play's quality** is how many points better it ends than the worst choice would, with perfect play afterward. A forced play has none.
- **The physics** is a toy. A slam tips the top by its force times its distance from the line that the table rocks on, until the loose leg lands. The cup hops toward the slam and a little downhill, and falls once its middle is past the edge. A distance from the line is rounded down to a millimeter, in the physics and on the page. The drawing exaggerates the tilt.
- **Blame** is the length of a player's hops, whichever way they went. The loudest player is the one with the highest average force.

## The rules that it keeps

There are seventeen stories: one with no napkin, and one for each leg and fold. "The first five" are the one with no napkin and those of 12 mm. The proofs are about the facts that are worked out for a story. That the page shows those facts, in its words, figures and drawings, is only tested.

| Rule | Proved | Only tested |
|-|-|-|
| The game is legal | The double six opens, and turns go in order. A player may lay any tile of their own that matches its end, and no other. That tile leaves their hand and joins the line, where touching tiles always match. They may pass only when nothing fits. The game ends when someone is out or nobody can play, and no sooner. | The deal is a full set. The slams are the tiles that were played, by those who played them. The winners and the score are right. The tiles are laid out in one chain. |
| It's skillfully played | | With all hands face up, no move could have done a point better. The search that says so is compared with a plain one on 25 endgames. |
| A story has its own journey | A story is worked out for the napkin that it was given. Each slam acts on the cup once, in order, until the cup falls or the game ends. Each hop starts where the last one ended, and is measured to the nearest millimeter. | How far and which way a slam moves the cup. If the cup falls, the replay stops on that tile. |
| A story has the right ending | It's spilled if the cup leaves the table, cured if the cup never moves, and otherwise saved. A saved or cured cup has lasted the whole game. Every spill has the fall and the damage, and no other story does. There's an Exhibit A whenever the cup moves, and only then. The closest call is the tile with the least distance left to the edge, the earliest in a tie. | Measuring the distance to the edge. Which napkin has which ending. In each of the sixteen retrials, the replay, the signs, the verdict and the square agree on it. |
| No tile touches the cup | | Seen from above, every tile on the table is clear of the cup at every tick from a slam until its tile joins the line, in all seventeen stories, and stays on the table. A page test reads back three of the slides. |
| The blame adds up | Each player has one share, made of just their own hops. The four distances add up to the whole journey, even when that's nothing. If the cup has moved, the percentages add up to 100, each within a point of exact. Moving a point from one player to another wouldn't make them more exact. A shorter distance never gets a larger percentage. | |
| The verdict is fair | A spill's culprit moved the cup, and nobody moved it farther. The four are ranked by distance, with the culprit first even in a tie. The loudest has the highest average force, to the nearest newton. In a spill, the loudest is cleared if someone moved the cup farther, and caught if everyone else moved it less. With no short leg and no napkin, no slam would move the cup. | The cup also keeps still when 4 mm of napkin makes up for the short leg. Three of the first five verdicts clear the loudest player. A saved story's judges nobody, and a cured one's convicts the table. |
| A napkin changes the story | With 12 mm under any leg, the table still wobbles. A table with no wobble has no line to rock on, and no slam tips it. If it wobbles, the line joins its taller pair of opposite legs, and the leg in the air is one of the other two. | How tall each leg stands, how much the table wobbles, which way it leans, and how far from the line a slam lands. It's drawn standing on the legs that the caption names. On a desktop and a phone, each 12 mm napkin shows under its leg with nothing over its middle. Each fold is drawn thicker than the last. At 12 mm, each leg spills the cup on a different tile and onto a different thing, in the same game. Moving the napkin leaves none of the last story's words behind. |
| The cup stays off the players' faces | | At every tenth tick of all seventeen stories, ten points on the outline of the cup and its coffee are outside a circle around each head. |
| Charts and captions come from the game | | In all seventeen stories, page tests read back each tile's figures and remark, every row of the notebook, each hop's or share's mark on Exhibits A, C and D and the saucer, and the tally, the rings and the cup after every tile. In the first five, they read Exhibit B's dots, and every card, finding and verdict word for word. They do that for the closing cards and the verdict of the cured story and a saved one too. The figures that they expect, in site/src/answers.tests, come from a separate model. |
| The inches are right | The four shares' inches add up to the whole journey's, which is the nearest tenth. Each share is under a tenth from exact. Those that are rounded up would have lost most by being rounded down, and in a tie they're the higher in the ranking. In one story, a shorter distance never gets more inches. | How they're written, and that the sign follows the ranking. In all sixteen stories where the cup moves, the painted figures add up in both units. The sign, its name for a screen reader and the verdict have the inches that a separate model gives, and at 390 wide the sign's are large enough and in the clear. In three of those, the cards, tips, tally, saucer and notebook have none, and the cured story has none at all. |
| Exhibit A's shortest trail can be read | | With 4 mm under the back leg, a ring's line is under half as wide as the shortest hop, and each stroke measures its hop against the ruler. |
| Exhibit A's labels are in view | | In all sixteen stories that have it, both views' labels and the ruler are clear of each other, and inside the square that any window shows. Each flag's and hop's line runs from its label to its true place. With 12 mm under the front leg, they're measured in three windows too. |
| A figure stays on one line | | In all seventeen stories, no figure in the page's text has a space that a line could break at. The tips are read back with their no-break spaces. |
| Folding, the scoreboard and skipping work | | Each works by keyboard and by touch. Choosing a fold moves nothing. Every square's words and trail are read back, and in four sizes of window the squares fit, share a scale and keep their words off their borders. In four sizes, a skip stops before the last slam with its card in view. In two stories, it leaves the replay as scrolling there does, and scrolling back undoes it. |
| Paging shows every card | | In three upright windows, each card shows under the scene by Page Down, by Page Up and, in a retrial, by Space. In eight sizes, a press scrolls over half of the cards' room and no more than all of it, with the focus left in each of four places. Choosing a fold or sorting at the top of an upright window moves nothing. |
| The focus can be seen | | In four sizes of window from 340 by 200 up, Tab and Shift+Tab bring each of the 43 stops into view with its mark, and clear of the scene, or fill half the window with one that's too tall. In two upright ones, so does tabbing back to the skip, which then stops in its usual place. |
| The notebook fits a phone | | In ten widths from 320 up, two stories' notebooks have six cells to a row under six headings, with nothing cut short or off to the side. The headings' type is at least 12 pixels. At 320, each column sorts both ways by touch. |
| Scrolling back undoes everything | At any point in the replay, the game stands as the turns before that point left it, however the reader got there. The page uses no clock, frame loop, random numbers or storage. | Which point in the replay a scroll position gives. Places, words, colors and opacities are the same on the way back, in the first five stories, at 15 or 16 stops in the replay and 12 among the signs and the verdict. So are four stops in a saved ending, three in the cured one, nine in the smallest window, and the whole page after a jump to the top. Nothing in the replay moves on a timer while the reader keeps still. |
| Small screens and reduced motion work | | In 30 sizes of window from 320 by 200 up, the table is wide enough, and the opening, the tally and the cards are neither cut off nor on top of each other. A saved story and the cured one are tried in three of those. In five small ones, tile 24's slam is uncovered and each line of its card comes into view, and in two, so does Exhibit A. The napkin's buttons are clear of each other and of the words in 36 sizes of window. With reduced motion, the opening and the first replay show each step as its movement would have left it. The fall isn't compared. The relief and the party are still pictures. |

Where the checks stop:

- The proofs don't rule out the page stopping with an error, or showing one story's facts in another's place.
- That the cup has left the table is checked at run time, whenever the page says what it landed on. That each of the afternoon's moves is one that the rules accept is checked when the page is built.
- A tile is checked against the cup once it's on the table. In the drawing, the cup can still hide one that lies behind it, or one that's raised in a player's hand.
- Window sizes are tested with whichever of the page's fonts the machine has, and the size of the cards' words and of the notebook's figures has only been checked by hand.
- Colors and opacities are compared by counting the elements that have each class, style, fill, stroke and opacity, and the elements inside and after those. Pixels aren't compared, since Chromium smooths an edge a little differently each time.
- Under 330 wide, a page test measures the page a little taller than it is when a key is pressed. So the focus was followed by hand at 320.
- A page test can't see where a line breaks, so it looks at the spaces. The lines themselves were measured by hand, in every story and four sizes of window.
- A page test can't see a sign swing, because that's a CSS animation. A test reads the style sheets instead, and refuses any transition, or any animation that doesn't follow the scroll.
- The drawing itself, such as the faces, the gestures and the lettering's strokes, has only been looked at.

## The code

It's all in site/src. The first three folders have no vars or views.

| Folder | What's in it |
|-|-|
| dominoes | The rules, the players' strategy, the judge and the afternoon's game |
| physics | The table, the cup's journey and the line of tiles |
| story | The ending, the blame, the words and figures, and what happens at each scroll position |
| paint | The cup, the tiles, and a brush alphabet that was drawn for this page |
| scene | The street and everyone in it |
| charts | The five charts, and the scoreboard's trails |
| chapters | The sections of the page |

The page uses Stet's look, its tooltips, and extra/data_table for the notebook. That doesn't use the table's cards on a phone, since a screen reader would get their figures with no headings. The scoreboard isn't a data_table, since it's a grid of buttons with no records to sort or filter. The folds are plain radio buttons. None of Stet's other parts has a job here.
