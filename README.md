# Close the Mountain Railway

A toy train puzzle, in HTML and SVG. Each of seven boxes holds curves, straights and cog ramps. Join
them all into one circuit that passes every station and meets itself exactly, and a little train
climbs round it.

    stet run --watch    # serves the page, and prints its address
    stet release        # writes the site to site/dist

It's written in Stet, whose pages are experimental. It has been tried only in Chromium.

## Playing

- Press a piece in the box to lay it at the loose end. Resting on one, or tabbing to it, shows where
  it would go.
- Pick a laid piece, on the table or in the strip, to swap it, take it out or put another before it.
  Drag it along the strip to move it.
- The gauges show the gap back to the flag in position, heading and height.
- **Get a hint**, or the key G, says whether your line can still be finished. It then offers the next
  piece, or to go back to where the line went wrong.
- **Find a repair** searches for up to three swaps that close the gap. **Peek at the lid** outlines
  one whole answer.
- Finishing a box earns a tick, and finishing it without any of that help earns a star too.
- **Copy link** copies an address that opens this box with this track, in any browser.
- **How to play** lists the keys. The browser remembers each box's track.

## The rules

A straight or a ramp spans 20 cm, and a short straight 10 cm. A curve is an eighth of a circle whose
radius is 20 cm. A ramp climbs one step. Curves and ramps can be laid either way round.

1. **Closure is exact.** Lengths are kept as whole numbers plus whole multiples of √2.
2. **A crossing needs two steps of headroom,** from the lower piece's higher end to the upper
   piece's lower end. Pieces count as crossing when their middles come within about 7 cm. Pieces
   that follow each other are let off. So are the first and the last, if the last ends within 7 cm
   of the flag and within 45° of the start's heading, and runs at most 1 cm past the flag. So a near
   miss may touch the start. That gap is the puzzle's point, and no train runs on it.
3. **Only pieces from the box are used,** by the player and by a repair.
4. **A station is passed** by a level piece at its own height, within 17 cm of its middle.
5. **Track stays on the table** and above ground, out of peaks and stations, and at least a step
   above a lake. Trees move out of its way.

A change that breaks a rule is refused whole, with the reason, which calls pieces by the numbers
that they have on the table. The whole reason is in view without scrolling, on any screen from 320
px wide and 390 px high.

A swap adds, exchanges, flips or removes one piece, so moving a piece takes two. The page offers up
to three repairs. They're the ones that leave the fewest pieces and stations over, and of those, the
ones with the fewest swaps.

**A repair's lines, taken together, describe exactly the track that Mend it lays.** Their numbers are
those on the table now, and a repair with several lines says so. Taking out a piece and adding the
same one, the same way round, is one line, a move. It stands where the first of the two would, and
of two possible partners it takes the one nearer the start. Pieces that go to one place do so in the
order of their lines, unless an added one's line ends "just before the moved piece".

**A hint tells the truth about the track on the table.** A *way* is any finished railway of this box
that begins with exactly the pieces that are down. A hint counts every way and nothing else, and
doing as the hints say always ends in a finished railway. A finished railway gets no hint.

- With a way, the hint gives only the count, until Show the next piece is pressed. That outlines the
  piece that leaves the most ways, with ties in the order Left, Right, Straight, Short, Up, Down. Lay
  it lays that at the loose end, even if a piece is picked.
- With none, it names the first piece that leaves no way, and crosses out that and all later ones. Go
  back returns just those to the box, as one step to undo. It also says if a repair would finish the
  railway.
- A hint goes at Hide, when the track or the box changes, and when repairs are asked for. A refused
  change doesn't hide it, and nor does swapping a piece for its twin. Asking for a hint hides any
  repairs and, like asking for those, lets go of a picked piece.

**A railway that was built with help never earns a star, and no star or tick is ever lost.** A box
becomes *helped* when a hint, a repair or the lid is shown in it, or a link that isn't marked unaided
lays its track there. A box that's finished while it isn't helped earns a star. A search that finds no
repair isn't help. The lid isn't drawn over a finished railway, so a peek there counts only once it
comes into view.

- Being helped is saved for each box, and holds in every tab. Only an agreed Start over clears it,
  which also hides all help in that box, in every tab, and clears the other tabs' Undo.
- So a helped box offers Start over even on its opening track. Undoing that makes the box helped
  again, if it was, and Redo doesn't clear it.
- A save from before there were stars has none, and each of its boxes with a saved track is helped.

**Play in one box never loses another box's track, tick or star, or clears its help,** however many
tabs are open, and however close in time they save.

- If two tabs change the same box at the same instant, either track may be kept. It's kept with any
  help that it had, and a tick or a star that either tab earned stays.
- A save from an older page opens with all that it holds. If a tab still has such a page open, its
  play counts here too, but it doesn't see the tracks or the help that newer tabs have saved.
- If the browser can't save, the page says so and play goes on. Once there's room, a tick or a star
  is saved with the next change, and a track or help with the next change to its own box.

**Picking a piece, or letting go of it, leaves every piece of the strip where it is** on the screen,
at any width from 320 px.

**A move in the strip moves the piece that was lifted, or nothing.** While a piece is lifted, by
keys or by dragging, the keys that lay, take back, undo or redo do nothing. G, F and P show their
help, but the piece keeps the keys. If the track changes in any other way, as by a button, another
box or another tab, the lift is called off. A screen reader is told which it was: where the piece
was dropped, why the move was refused and where the piece is back at, or that the move was called
off.

**Start over never takes away a track that the player hasn't agreed to lose.** It asks first. "Keep
my track" has the focus, Escape does the same, and neither changes anything. The game's keys do
nothing while the question is open, and it closes unanswered if another tab changes this box's track.
Starting over is one step to undo.

**A copied link gives exactly the track that was on the table, in the same box, in any browser.** It's
the page's address with the box and its pieces, as in `?box=first-climb&track=SULLSLL`. L and R are
curves, S is a straight, s is a short straight, and U and D are ramps. If the box isn't helped, the
link ends in `&unaided=1`. If the browser won't copy it, the page shows it, ready to select.

**A link never changes another box, and never replaces the player's own track unless they agree.**

- Opening one opens its box and lays its track, which is saved and is one step to undo. A finished
  railway earns its tick. If the box has that track already, the link only opens the box.
- If the box has any other track than its opening, even an empty one, the page shows that and asks
  first. The question behaves as Start over's does.
- There's no telling how a track was built if its link isn't marked unaided, so laying it makes the
  box helped. A link that lays nothing doesn't, and no link clears being helped.
- The mark is taken on trust, so that going from phone to desk doesn't cost the star. A friend who
  opens your unaided railway can get one too, and so can anyone who types the mark.
- A link with an unknown box or letter, with only one of `box` and `track`, or with a track that the
  box would refuse changes nothing, and the page says so until that's dismissed. Anything else in the
  address is ignored, and of a part that comes twice, the first counts.
- Once a link is dealt with, the address is the page's plain one. A reload while the question is still
  open asks it again.

**The gap's figure and the words "up" and "down" keep clear** of each other, of piece numbers and of
stations' names, and none is dropped. That's promised for each box's opening track and opening view,
at 1280 by 800 and 390 by 800, plain or with the lid, a repair or a hint showing. They make way in any
other view too, but a word that finds no room nearby stays where it is.

**Stations' names and heights are whole** in every box's opening view, at those two sizes.

**The lid's outline has the colors of the track's heights,** and its higher pieces are drawn over its
lower ones. A ramp has the color of its higher end, as it does in the strip.

## Known limits

The owner has accepted these, though each could cost a player a track or a star.

- Replacing your track with an unmarked link's makes the box helped, and the question doesn't say so.
  Undo brings back your track, but not the chance of its star.
- A track that was replaced is kept only by Undo, which a reload or another box clears.
- A damaged link may be laid with no warning. One that's cut short within its letters gives a shorter
  track, and a full stop after `&unaided=1` spoils the mark.
- A link is dropped in silence if another tab changes the box while its question is open.
- On a phone, a peek at the lid counts as help even if the outline is scrolled out of sight.
- A browser that's killed can lose the latest play, with its tick and its star.
- What a save holds is lost if it can't be read, and the page offers no way to get it back.
- A tab that has an older page open can award a star after help in a newer tab.

## What's proved

The statements below hold for every track in any box, including one that's loaded from storage. All of
the proofs have these limits:

- They're about what one tab holds, and stop short of the browser's storage.
- They don't cover how anything is drawn or put into words.
- They say nothing of a call that panics, as one would if its numbers overflowed.

**Closure.** The proofs take each piece's shape as given.

- Each piece begins exactly where the one before it ends.
- A track counts as closed just when its last piece ends with the position, heading and height that
  its first begins with. It then has as many ramps down as up, and has turned whole circles.
- Two positions compare as equal just when they're really the same point, because √2 is irrational.
- The gap's three measures are the way back to the start, and are all zero just when the loose end
  is there.

**Rules 2 to 5.** Distances are measured from nine points along each piece's center line, rounded to
a millimeter. The proofs take those points as given.

- No track uses more of any kind of piece than its box holds, or goes below the ground.
- Pieces that come within 7 cm have two steps of headroom, apart from those that rule 2 lets off. On
  a closed track, the only pieces let off are those that share a joint. On any other, the last piece
  may also touch the first, but then its center line never runs more than 1 cm past the flag.
- Track keeps 3 cm inside the table's edge, and 3 cm from peaks and stations. It also keeps 3 cm
  from a lake, unless both ends of the piece are a step up or more.
- A track is refused just when it breaks one of those rules, and the reason that's found is true.
- A station is passed just when a level piece at its height comes within 17 cm.
- A track is finished just when it's closed, uses every piece and passes every station. Only a
  finished track gets a train's route, and that's made of its own pieces.

**Repairs.**

- Each repair has one to three swaps. Making them gives a closed track from the same box, for which
  all of the above holds.
- If there's any such repair, one to three are offered. For a track that's already closed, only a
  repair that leaves fewer pieces and stations over counts.
- Those on offer are the best. No other leaves fewer pieces and stations over, or leaves as many
  with fewer swaps.
- They're for the track on the table, in the open box. That Mend it lays the one that's showing is
  only tested.
- Two swaps are paired as a move only if they take out and add the same piece. If any two do, the
  earliest are paired. Putting the swaps into lines is only tested.

**Hints.** These are about the list of a box's finished railways that comes with the page. That the
list has them all, and nothing else, is only tested.

- A hint is for the track on the table, in the open box, and is never there beside repairs. Asking
  gives one unless the railway is finished, and doesn't yet show a piece.
- It counts the listed railways that begin with the track. Its next piece leaves the most of them,
  and a tie goes to the piece that comes first in the box.
- It says to go back just when the count would be 0, and keeps as many pieces as still leave a way.
  Only such a hint mentions a repair, and it does so just when one would finish the railway.
- If the list is right, the next piece leads on to a finished railway, and neither laying it nor going
  back is refused. That Lay it and Go back do as the hint says is only tested.

**Stars.** That help never earns a star is proved only in the three parts below. It's only tested
that help gets saved, and that it carries through Undo, links and other tabs.

- A box is helped whenever a hint, a repair or the lid is showing. Changing its pieces doesn't clear
  that, and a search that finds no repair doesn't set it.
- Saving a track never clears any box's help. Starting over clears only its own box's, and saves the
  opening in place of its track.
- A star is awarded just for a finished railway whose box isn't saved as helped. A tab never takes one
  away from those that it knows of.

**Saving.** A box is saved in four parts: its track, its help, its tick and its star. It's only
tested that each has a key of its own, that just the changed ones are written, that all seven boxes
are read, and that a star is saved once it's awarded.

- Any row of pieces reads back from its letters.
- When a tab saves one box's track, it keeps every other track and every tick that it knows of. A box
  gets its tick just by being finished.
- A played box's track, help and tick read back from its parts, and reading those changes no other
  box. A box whose track and help haven't changed leaves those two parts as they were.
- Getting help leaves the track's part as it was. That part records the help that its track had, and
  a box counts as helped if either of the two parts says so.
- An older save's track and help stand until one of those two parts is saved, and its ticks always
  do.
- A saved track that keeps the rules is loaded as it is. One that breaks them is cut back to the
  longest beginning that doesn't.

**Links.** The proofs are about the part after the `?`. It's only tested that Copy link copies the
track on the table, that a link's track is what's laid, in its own box and no other, and that anything
else in the address is ignored.

- Any track in any of the seven boxes reads back from its link with the same box and pieces, and is
  marked unaided just if it was written so.
- A link is read whole or not at all. It gives the box that it names, a piece for every letter, and a
  track that keeps the rules.

**Asking first.** It's proved that the page makes the checks below. It's only tested that they give
the right answers and come at the right time, and that the question is the right one and closes when
it should.

- A box starts over only if the player has said yes, and a check has found no change from another tab.
- A link's track is laid only on those same terms, or if a check has found the box's opening on the
  table.

That a picked piece is on the table is checked on every pick, and it's proved to stay so.

## What's only tested

- The pieces' shapes and the nine points along them, which are compared with trigonometry. They're
  close enough together to find any overlap of the wood.
- Which count in the box each piece is taken from.
- That three repairs are offered when three tie, and that they differ. In all seven boxes, the search
  and its choices are also compared with trying every three changes.
- That the hints' list is right. Every railway in it is built and found to be finished, no two are
  the same, and each box has as many as the owner counted. It's compared with a fresh search, which
  for box 1 is compared with trying everything.
- That a hint comes within two seconds, which was timed by hand. The slowest of four lines in box 7,
  with 0 to 36 pieces, took half a second in Chromium.
- That only a change to a track replaces the one that's saved, and that a box whose saved letters
  can't be read opens as new.
- That tabs which save at the same instant keep each other's work. Two tabs' writes are put together
  in every way that they could land, and a script opens seven links at once in Chromium.
- The words for hints, repairs, refusals and the gap. The lines for every set of up to three swaps on
  two short rows are read back, and must give the track that those swaps make.
- That a move in the strip moves the lifted piece or nothing, with the keys, a mouse and a finger,
  and what's announced about it. The tests read the live regions, and nobody has listened to a
  screen reader.
- That picking a piece doesn't move the strip, and that a refusal's reason is on the screen. Both
  are measured in Chromium, at a range of sizes.
- That words on the table keep clear, and that stations' signs are whole. They're measured in
  Chromium, in one font.
- That every box can be finished, and that the train fits under a bridge and calls at each station.
- The page itself: its controls, figures, outlines, saving and layout. Undo, changing boxes, help,
  stars, links and play in two tabs are compared with a model, in which the tabs take turns. A
  browser that won't copy is faked. The scenery has mostly been checked by eye, and nobody has
  listened to the whistle.

Run it all with `stet prove --thorough`, `stet test --thorough --scripts` and `slow/answers.sh`.

## The code

The page is in site/src.

| Files | What they have |
|-|-|
| exact, pose, pieces, gap | Exact positions, closure and the gap |
| centerline, laid, level, track | The room that a piece takes up, and the rules for a whole track |
| swap, search, repair | The search for repairs |
| motion, proofs/search | Why the search misses nothing. Only proofs use these |
| answers, hint | Every finished railway of each box, and what a hint makes of them |
| levels, progress, stars, ride | The seven boxes, what's remembered, and the train's journey |
| saved_box, saves | The parts that a box is saved in, and their keys in the browser's storage |
| link | A track as an address's query |
| bench, change, game, train, keys | The page's state |
| scene/ | Solids for the landscape, track and train, a camera that turns them into paths, and room for words |
| views/ | The markup and its styles |

Hints read site/src/answers.txt, which holds all 11,286 finished railways in 13 KB. tools/answers
finds them, in about a minute and 3.5 GB. **After changing a box or a rule, write that file again:**

    stet build tools/answers/main.stet && tmp/main > site/src/answers.txt

The page uses Stet's look, icons, zoomable, sortable, undo, dialog, toasts, tooltips and shortcuts.
A refusal isn't a toast, because its sentence has to stay for just as long as its outline on the
table. The page leaves out tabs, because choosing a box loads another game and clears Undo, which
shouldn't happen as the arrow keys pass over it. Saves use storage's slots and not its records,
since a tab has to read another's latest save without waiting.
