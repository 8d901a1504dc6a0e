# Close the Mountain Railway

This is a toy train puzzle for anyone who knows the last gap that won't close. Each of seven boxes
holds curves, straights and cog ramps. Join them all into one circuit that passes every station and
meets itself exactly, and a little train climbs round it. The page is HTML and SVG, with no server.
It's written in Stet, whose pages are experimental, and has been tried only in Chromium.

## Your first railway

Run `stet run --watch`, and open the address that it prints. (`stet release` writes the site to
site/dist.)

Box 1 opens with half of its line down, and the gauges show the gap back to the flag in position,
heading and height. Press **Straight, Down, Left, Left, Straight, Left, Left**, or type `sdllsll`.
The page says "All aboard!", and the train sets off. Finishing a box earns a tick, and you get a
star too, since you had no help.

Resting on a piece in the box, or tabbing to it, shows where it would go. Pick a laid piece, on the
table or in the strip below it, to swap it, take it out or put another before it. Drag it along the
strip to move it. If you're stuck, **Get a hint** (G) says whether your line can still be finished,
**Find a repair** (F) looks for swaps that close the gap, and **Peek at the lid** (P) outlines one
whole answer. **How to play** lists the keys.

## A question for the owner

Should these two faults be mended? Each breaks a rule below. They were found while tidying, which
was to change no behavior, so they're still there.

- If Lay it is showing when a piece is lifted, G takes the focus from that piece. The next Space
  then presses Show the next piece.
- If a helped box's Start over is undone just before the tab hears of play in another box, its Undo
  and Redo are cleared. The track and its help do come back.

## The rules

### Track

A straight or a ramp spans 20 cm, and a short straight 10 cm. A curve is an eighth of a circle whose
radius is 20 cm. A ramp climbs one step. Curves and ramps can be laid either way round.

1. **Closure is exact,** in position, heading and height. Lengths are kept as whole numbers plus
   whole multiples of √2.
2. **A crossing needs two steps of headroom,** from the lower piece's higher end to the upper
   piece's lower end. Pieces cross when their middles come within about 7 cm, unless one follows the
   other. A near miss may also touch the first piece, if it ends within 7 cm of the flag and 45° of
   the start's heading, and runs at most 1 cm past the flag. No train runs on it.
3. **Only pieces from the box are used,** by the player and by a repair.
4. **A station is passed** by a level piece at its own height, within 17 cm of its middle.
5. **Track stays on the table** and above ground, out of peaks and stations, and at least a step
   above a lake. Trees move out of its way.

A change that breaks a rule is refused whole, with the reason. Reasons and repairs call pieces by
the numbers that they have on the table now.

### Repairs and hints

A swap adds, exchanges, flips or removes one piece, and a repair has up to three swaps. The page
offers up to three repairs. They're the ones that leave the fewest pieces and stations over, and of
those, the ones with the fewest swaps.

**A repair's instructions, taken together, describe exactly the track that Mend it lays,** and a
repair with several says that they're made together. Taking out a piece and adding the same one, the
same way round, is two swaps but one instruction, a move. It stands where the first of the two
would, and of two possible partners it takes the one nearer the start. Pieces that go to one place
do so in the order of their instructions, unless an added one's ends "just before the moved piece".

**A hint tells the truth about the track on the table.** It counts the *ways*, which are all the
finished railways of this box that begin with exactly these pieces. Doing as the hints say always
ends in a finished railway, and that gets no hint.

- With a way, the hint gives only the count, until Show the next piece is pressed. That outlines the
  piece that leaves the most ways, with ties in the order Left, Right, Straight, Short, Up, Down.
  Lay it lays that at the loose end, even if a piece is picked.
- With none, it names the first piece that leaves no way, crosses out that and all later ones, and
  says if a repair would finish the railway. Go back returns just those pieces, as one step to undo.
- A hint goes at Hide, or when the track or the box changes, but not for a refused change or a swap
  of a piece for its twin. Asking for a hint or for repairs hides the other, and lets go of a picked
  piece.

### Stars

**A railway that was built with help never earns a star,** and one that's finished while its box
isn't *helped* does. A box becomes helped when a hint, a repair or the lid is shown in it, or when a
link that isn't marked unaided lays its track there. A search that finds no repair isn't help. The
lid isn't drawn over a finished railway, so a peek there counts only once it comes into view.

Being helped is saved for each box, and holds in every tab. Only an agreed Start over clears it,
which also hides that box's help in every tab, and clears the other tabs' Undo. So a helped box
offers Start over even on its opening track. Undoing that makes the box helped again, if it was, and
Redo doesn't clear it.

### Keeping a player's work

**No tick or star is ever lost, and play in one box never changes another box's track or help.**
That includes opening a link, and holds however many tabs are open and however close in time they
save.

- The browser remembers each box's track. If two tabs change one box at the same instant, either
  track may be kept, with any help that it had.
- If the browser can't save, the page says so and play goes on. Once there's room, a tick or a star
  is saved with the next change, and a track or help with the next change to its own box.
- A save from an older page opens with all that it holds. One from before there were stars has none,
  and each of its boxes with a track is helped. Play in a tab that still has an older page open
  counts here too, but that tab doesn't see newer tabs' tracks or help.

**Neither Start over nor a link takes away a track that the player hasn't agreed to lose.** Start
over asks first. So does a link, with the player's track in view, if its box has any other track
than its opening, even an empty one. "Keep my track" has the focus, Escape does the same, and
neither changes anything. The game's keys do nothing while the question is open, and it closes
unanswered if another tab changes this box's track. Starting over or laying a link's track is one
step to undo.

### Links

**Copy link gives exactly the track that's on the table, in the same box, in any browser.** A link
is the page's address with a query such as `?box=first-climb&track=SULLSLL`. L and R are curves, S
is a straight, s is a short straight, and U and D are ramps. If the box isn't helped, the link ends
in `&unaided=1`. If the browser won't copy it, the page shows it, ready to select.

- Opening a link opens its box, and lays and saves its track. A finished railway earns its tick. If
  the box has that track already, the link only opens the box.
- The unaided mark is taken on trust, so that going from phone to desk doesn't cost the star. A
  friend who opens your unaided railway can get one too, and so can anyone who types the mark.
- A link with an unknown box or letter, with only one of `box` and `track`, or with a track that the
  box would refuse changes nothing, and the page says so until that's dismissed. Anything else in
  the address is ignored, and of a part that comes twice, the first counts.
- Once a link is dealt with, the address is the page's plain one. A reload while its question is
  open asks it again.

### The strip and the screen

**A move in the strip moves the piece that was lifted, or nothing.** While a piece is lifted, by
keys or by dragging, the keys that lay, take back, undo or redo do nothing. G, F and P show their
help, but the piece keeps the keys. Any other change to the track, as by a button, another box or
another tab, calls the lift off. A screen reader is told where the piece was dropped, or why the
move was refused and where the piece is back at, or that it was called off.

- At any width from 320 px, picking a piece or letting go of it moves no piece of the strip. If the
  screen is also at least 390 px high, a refusal's whole reason is in view without scrolling.
- In every box's opening view, at 1280 by 800 and 390 by 800, stations' names and heights are whole.
  On its opening track, with or without help showing, the gap's figure and the words "up" and "down"
  are all there, and keep clear of each other, of piece numbers and of stations' names. They make
  way in other views too, but a word that finds no room nearby stays where it is.
- The lid's outline has the colors of the track's heights, with higher pieces drawn over lower ones.
  A ramp has the color of its higher end, as it does in the strip.

## Known limits

The owner has accepted these, though each could cost a player a track or a star.

- Replacing your track with an unmarked link's makes the box helped, and the question doesn't say
  so. Undo brings back your track, but not the chance of its star.
- A track that was replaced is kept only by Undo, which a reload or another box clears.
- A damaged link may be laid with no warning. One that's cut short within its letters gives a
  shorter track, and a full stop after `&unaided=1` spoils the mark.
- A link is dropped in silence if another tab changes the box while its question is open.
- On a phone, a peek at the lid counts as help even if the outline is scrolled out of sight.
- A browser that's killed can lose the latest play, with its tick and its star.
- What a save holds is lost if it can't be read, and the page offers no way to get it back.
- A tab that has an older page open can award a star after help in a newer tab.

## What's proved, and what's only tested

Run it all with `stet prove --thorough`, `stet test --thorough --scripts` and `slow/answers.sh`. The
proofs hold for every track in any box. They're about what one tab holds, and don't cover the
browser's storage, drawing, wording, or a call that panics, as one would if its numbers overflowed.

**Closure.** It's proved that each piece begins exactly where the one before it ends, and that a
track is closed just when its end meets its start. Two positions compare as equal just when they're
really the same point. The gap's three measures are the way back to the start, and are all zero just
when the loose end is there. The pieces' shapes are only tested, against trigonometry.

**Rules 2 to 5.** It's proved that no track breaks them, that stations are passed as rule 4 says,
that a track is refused only for a true reason, and that a circuit gets nothing from the allowance
for near misses. Track keeps 3 cm from the table's edge, peaks and stations, and from a lake that it
doesn't bridge. A track is finished just when it's closed, uses every piece and passes every
station, and only then gets a train's route, made of its own pieces. Distances are measured from
nine points along each piece. Those points are only tested, as is which count in the box each piece
is taken from.

**Repairs.** It's proved that each has one to three swaps, which turn the track on the table into a
closed one that keeps the rules. If there's any such repair, one to three of the best are offered.
For a track that's already closed, only one that leaves less over counts. The right two swaps are
paired as a move. It's only tested that three different repairs are offered when three tie, that the
instructions describe the swaps, and that Mend it lays the repair that's showing.

**Hints.** It's proved that a hint is about the track on the table, is never there beside repairs,
and has the right count, next piece, place to go back to and word on repairs. That takes the page's
list of finished railways as given. If the list is right, the next piece leads on to a finished
railway, and neither laying it nor going back is refused. The list is only tested, against the
owner's counts and a fresh search, and so is that Lay it and Go back do as the hint says. Hints were
timed by hand, and the slowest took half a second, against a limit of two.

**Stars.** It's proved that a box is helped whenever help is showing, that changing its pieces or
saving its track doesn't clear that, and that a search that finds nothing doesn't set it. Starting
over clears only its own box's help, and saves the opening. A star is awarded just for a finished
railway whose box isn't saved as helped, and a tick just for a finished one. It's only tested that
help gets saved, and that it carries through Undo, links and other tabs.

**Saving.** A box is saved in four parts, which are its track, its help, its tick and its star. It's
proved that a change to one box leaves the others alone, and takes away no tick or star. A played
box's track, help and tick read back from its parts, whatever older pages saved. Getting help
doesn't rewrite the track, and a track is never written without its help. An older save's ticks and
stars always stand, and its track and help do until either is saved anew. A saved track is loaded
whole if it keeps the rules, and otherwise as far as it does. It's only tested that each part has
its own key, that just the changed ones are written, that all seven boxes are read, that a star is
saved, that unreadable letters open as new and stay saved until the track changes, and that tabs
which save at once keep each other's work.

**Links.** It's proved that any track in the seven boxes reads back from its link's query, with its
box and its mark, and that a link is read whole or not at all. It's only tested that Copy link
copies the track on the table, that a link's track is what's laid, in its own box alone, and that
the rest of the address is ignored.

**Asking first.** It's proved that a box starts over only after a yes, and a check that found no new
track from another tab. A link's track is laid only on the same terms, or after a check that found
the opening. It's only tested that those checks are right and timely, and that the question is the
right one and closes when it should.

**The rest of the page is only tested.** That covers its controls, words, layout and moves in the
strip, that every box can be finished, and that the train fits under a bridge and calls at each
station. Undo, help, stars, links and play in two tabs are compared with a model. That a picked
piece is on the table is checked on every pick, and proved to stay so. Layout is measured in
Chromium, in one font. The scenery was mostly checked by eye, and nobody has listened to the whistle
or to a screen reader.

## The code

The page is in site/src, and starts at app.stet.

| Files | What they have |
|-|-|
| exact, pose, pieces, gap | Exact positions, closure and the gap |
| vector, centerline, laid, level, levels, track | The room that a piece takes up, the seven boxes, and the rules for a whole track |
| swap, change, search, repair | Changes to a row of pieces, and the search for repairs |
| motion, proofs/search | Why the search misses nothing, which only proofs use |
| answers, hint | Every finished railway of each box, and what a hint makes of them |
| explain | The words for refusals, repairs and hints |
| progress | Each box's track, help, tick and star |
| saved_box, saves | Today's save: a box's four parts, and their keys in storage |
| older_saves | All that's done about older pages' saves |
| bench, game | The track on the table, Undo and other tabs. The top of game says why the star is safe |
| editing, lift, helping, keys | What a player does to the track, and the keys for it |
| link, follow_link, questions | A track as an address, opening one, and asking before a track is lost |
| ride, train, whistle | The train's journey |
| scene/ | Solids and their colors, a camera that turns them into paths, and room for words |
| views/ | The markup and its styles |

A .tests file is named for the file or the rule that it tests, and the page's tests share
page_helpers.tests. Spec functions, motion.stet, brute_force.tests and the tests' models look like
copies of the code on purpose, so keep them apart from what they check.

Hints read site/src/answers.txt, which holds all 11,286 finished railways. tools/answers finds them,
in about a minute and 3.5 GB. **After changing a box or a rule, write that file again.** A new box
also needs a line in saves.stet.

    stet build tools/answers/main.stet && tmp/main > site/src/answers.txt

The page uses Stet's look, icons, zoomable, sortable, undo, dialog, toasts, tooltips and shortcuts.
A refusal isn't a toast, because its sentence has to stay for just as long as its outline on the
table. The page leaves out tabs, because choosing a box clears Undo, which shouldn't happen as the
arrow keys pass over it. Saves use storage's slots and not its records, since a tab has to read
another's latest save without waiting.
