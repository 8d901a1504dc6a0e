# Reviews

## 2027-01-08, at ebc18dc

I played the built page in Chromium, with keys, a mouse and touch, at widths from 320 to 1280.

- **The rules.** I wrote a separate model of them, with trigonometry. It agreed with the page on 227
  links to answers with up to three random changes, across the seven boxes: refusals, goals, gaps,
  hints, further edits, and the lines of 64 repairs. It also agreed on 40 drags in the strip, and
  that all 11,286 listed railways are finished. I didn't search for railways that the list lacks.
  The slowest hint or repair took half a second.
- **Links.** Odd, escaped, overlong and cut ones, Back and Forward, a frozen tab, several at once,
  and a clipboard that refuses or is missing.
- **The rest.** Double presses, keys in dialogs and during a lift, replacing a track and getting it
  back, storage that's full, blocked or cut short, a killed browser, and three laps of the train.

### Bugs

**1. Of two links that are opened together, one's track is lost without a word.**

- *Input.* With nothing saved for boxes 3 and 6, open these in two new tabs at once, as "Open all"
  does with a folder of bookmarks. I opened the tabs through Chromium's debugging protocol.

      ?box=round-the-lake&track=SULLLL&unaided=1
      ?box=spiral&track=SULL&unaided=1

- *Right answer.* Box 3 has SULLLL and box 6 has SULL. README.md says that a link's track "is saved",
  and that "a link never changes another box".
- *What it did.* Only box 6's track was saved. The other tab showed box 3 with its opening, S. It had
  nothing to undo and no message, and the link had gone from its address. Either link can lose.
- *How often.* A track was lost in 8 of 8 tries with no pause between the tabs, in 2 of 8 with 0.1 s,
  and in none with 0.2 s or 0.5 s. With three finished railways 0.1 s apart, it was 10 of 10.
- Ticks and stars go too, though "no star or tick is ever lost". Seven finished railways, one for
  each box, left just one or two tracks and ticks in each of 10 tries, and no more stars than that.

**2. After F, the key that should drop a lifted piece mends the track.** This one is small, since
Undo takes it back.

- *Input.* On a first visit, open box 2. Put the focus on piece 10's handle in the strip, and press
  Space, Right, F and Space.
- *Right answer.* The track stays SLLLUUSDDLLLLLRRLRLL, since piece 10 only passes its twin. README.md
  says "A move in the strip moves the piece that was lifted, or nothing", and with G or P in place of
  F, that's what happens.
- *What it did.* After F, piece 10 was still shown lifted, but the focus was on Mend it. Space moved
  piece 17, and gave SLLLUULSDDLLLLLRRRLL.

### For the owner to decide

I saw each of these. None is counted as a bug, but each could hurt a player.

- **Replace can cost a star, and the question doesn't say so.** Lay 35 of box 7's pieces unaided, open
  `?box=summit&track=SSU`, press Replace and then Undo. Your own track is back, but the box stays
  helped, so the last piece earns only a tick. Every link in the ticket is unmarked, like this one.
- **The unaided mark is easy to gain or lose.** A friend's finished railway with `&unaided=1` gives the
  star with no piece laid. Your own, with a sentence's full stop after it (`&unaided=1.`), is laid as
  helped. Both belong with the question at the top of README.md.
- **A replaced track is kept only by Undo.** Press Replace, look at another box and come back, and
  your own track is gone for good.
- **A link that's cut short within its letters is laid** as a shorter track, with no warning.
- **A link is dropped in silence** if another tab changes the box while its question is open.
- **A browser that's killed can lose the latest play.** Killed 2 s after box 1 was finished, it lost
  the track, the tick and the star. It kept them after 15 s, and after an ordinary quit.
- **A save that can't be read opens every box as new.** I cut one short by hand. The stars stayed,
  and the old text was kept under another key, but the page offers no way to get it back.

## 2027-01-08, again, at e4a2e00

I played the built page in Chromium, and looked where the review above didn't. The code is the same,
so that review's two bugs still stand. Phones were emulated, with touch.

- **The hints' list.** A separate search of all seven boxes found the same 11,286 railways, and no
  others.
- **Repairs.** I compared the page with trying every three swaps, on about 300 tracks: random lines,
  empty ones and closed but unfinished ones. It always offered the best, and as many as it should.
  Mend it laid one of the best all 335 times.
- **Random play.** Over 2,000 keys, clicks, taps and drags, with keys pressed during drags. Nothing
  panicked, the save always matched the table, and help that showed was always saved as help.
- **The rest.** Short and sideways screens, stations' signs on 213 tracks, picking on a zoomed table,
  moving a piece by two taps, held keys, Back to a cached page, a hint with storage full, a second
  tab during Start over's question, and two minutes of the train.

### Bugs

Both are small, and neither loses anything.

**1. On a short screen, a change in the strip is refused with no reason in view.**

- *Input.* On a first visit at 844 by 390, a phone on its side, open box 2. Scroll down to the strip,
  pick piece 5 and press "Take out 5".
- *Right answer.* The player sees "Piece 9 would dig into the ground." README.md says that a change
  that breaks a rule "is refused whole, with the reason".
- *What it did.* That sentence was 120 px above the top of the screen, and the page didn't scroll to
  it. Only part of the red outline showed. At that size, the strip and the sentence never fit together.
- An upright phone does it too, with a long track. At 390 by 664 or 360 by 640, open the link below,
  scroll just far enough to see piece 35, and drag that to the front. It goes back, and the reason is
  over 70 px above the screen. At 390 by 800 it's in view.

      ?box=summit&track=SSULLsLLLULUsLLLLLRULLLDSSRDLLLLLDD

**2. A screen reader is told that a refused move was made.** I read the page's live regions, and
didn't listen to a real one.

- *Input.* On a first visit, put the focus on piece 2's handle in box 1's strip. Press Space, Right
  five times, and Space.
- *Right answer.* The move is refused, so the page says that the ramp is back at 2 of 7, as it does
  when a lift is canceled. At least, it doesn't say that the ramp is somewhere else.
- *What it did.* The track stayed SULLSLL, but the page announced "Dropped Piece 2, ramp up, 7 of 7 in
  Pieces." It also gave the alert "Piece 5 would be in the lake. Climb a step to bridge it." Neither
  says that the ramp went back.

### For the owner to decide

I saw each of these, and count none as a bug.

- **At 360 px wide, tapping a piece again to let go of it can take it out.** Picking one pushes the
  strip down 59 px, and "Take out" lands where pieces 1 to 3 were. With `?box=spiral&track=SLLLUSL`,
  two taps on piece 2's place, 0.7 s apart, gave SLLUSL. Undo is there for it.
- **On a phone, Peek at the lid can count as help with nothing to see.** In box 2 at 390 by 664, the
  whole outline is above the screen when the button is in view.
- **Holding G stalls the page.** With 33 pieces in box 7 and no way to finish, holding it for 2 s kept
  the page busy for nearly 6 s more.
- **Pause carries over to other boxes.** Pause one train and finish another box, and its train stands
  still until Run is pressed.
- **Two stations' signs can touch.** At 390 by 800, `?box=summit&track=SsRSSRRRLRUsRLRRRDSR` puts
  Snowline's over the corner of Base Camp's. Both can still be read.
