# Who Spilled the Coffee

A scrolling investigation of one domino game outside a Santo Domingo colmado, and of the cup that it walked off a wobbly table.

Scroll to replay the game, see the evidence and hear the verdict. Then wedge a napkin under any leg, and scroll through the same game to a different accident. Point at a mark on a sign for its figures, or open the shopkeeper's notebook for every slam. If your device asks for reduced motion, each step is a still picture.

It's HTML and SVG, written in Stet. Stet's pages are experimental, and this one has only been tried in Chromium.

    stet run --watch    # serves the page
    stet test           # needs Node 22.15 or later, and Chromium
    stet prove
    stet release        # writes the site to site/dist

## What's made up

The deal, the players' tempers and the table's constants were picked to make a good story. The moves, hops, charts and figures are worked out from them.

- **The game** is one hand. The double six opens, and the winners score every pip that's left, with no bonus for a pass or a capicúa. Each player chooses from their own tiles and what everyone has seen.
- **A play's quality** is how many points better it ends than the worst choice would, with perfect play afterward. A forced play has none.
- **The physics** is a toy. A slam tips the top by its force times its distance from the line that the table rocks on, until the loose leg lands. The cup hops toward the slam and a little downhill, and falls once its middle is past the edge. The drawing exaggerates the tilt.
- **Blame** is the length of a player's hops, whichever way they went. The loudest player is the one with the highest average force.

## The rules that it keeps

| Rule | Proved | Only tested |
|-|-|-|
| The game is legal | Touching tiles match. A tile comes from the hand of the player whose turn it is, and that very tile joins the line. Turns go in order. Nobody passes with a tile that matches an end. | The deal is a full set. The opening, the ending and the score are right, and legal moves are accepted. The tiles are laid out in one chain. |
| It's skillfully played | | With all hands face up, no move could have done a point better. The search that says so is compared with a plain one on 25 endgames. |
| The blame adds up | Each player is charged for just their own hops. The four distances add up to the whole journey, and the percentages to 100, each within a point of exact. Each slam makes one hop until the cup falls, and the trail has no gaps. | The size and direction of each hop, and the square root that measures it. |
| The verdict is fair | The share that's chosen is the largest. On four equal legs, no slam moves the cup. | Three of the five verdicts clear the loudest player. |
| A napkin changes the accident | No napkin cures the wobble. | Each leg spills the cup on a different tile and onto a different thing, in the same game. |
| Charts and captions come from the game | | Page tests read back figures and marks from each chart, and a sample of the captions. |
| Scrolling back undoes everything | A turn counts as played just while the playhead is past its moment. | Every shape on the stage is in the same place on the way back, at ten stops in each of two replays. Nothing there moves with time. |

The proofs are about calls that return, and none covers what a view draws. The napkin is the reader's choice, so scrolling doesn't take it out. Its story is added below the first, which stays as it was. A reload forgets it.

## The code

It's all in site/src. The first three folders have no vars or views.

| Folder | What's in it |
|-|-|
| dominoes | The rules, the players' strategy, the judge and the afternoon's game |
| physics | The table, the cup's journey and the line of tiles |
| story | The blame, the words, and what happens at each scroll position |
| paint | The cup, the tiles, and a brush alphabet that was drawn for this page |
| scene | The street and everyone in it |
| charts | The five charts |
| chapters | The sections of the page |

The page uses Stet's look, its tooltips, and extra/data_table for the notebook. None of its other parts has a job here.
