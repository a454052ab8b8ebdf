# Reviews

## 2027-01-09, of d8f6843

I drove the released page in Chromium, with a mouse and keys and as a phone. I tried keys and wins
behind dialogs, half-typed and refused values, mirrors on the fence, Undo over several changes, two
tabs, Back to a cached page, full and damaged storage, links with extra characters, and adding
scenery to a won copy of each level. I also ran 99,265 random shots, on 800 random sound fields and
a crowded one, beside the tests' model. The ball always stopped on open ground, and the model agreed
with each blow, at the pivot or not. I found no fault in SPEC.md's rules.

"Dogleg" and its wins are TICKET.md's. Each case starts with nothing saved.

### Bugs, worst first

1. **A win that lands while "My fields" is open is then erased, with no message.**
   - Input: build Dogleg, and play its short win. While the second shot is rolling, which takes about
     two seconds, click "My fields". Once the tower is lit behind the list, open Dogleg from the
     list. Move the shed to 571, 140, and reload.
   - Right: par 2, with its chart, link and best score. The page had saved that win, and a nudged
     shed keeps it (the ticket's case 1).
   - Seen: the list says "No par yet", and Dogleg opens with no par or link. The nudge then wipes the
     saved round and best score. Nothing says that a par was lost, and neither Undo nor a reload
     brings it back. If Dogleg already had a par of 3, it opens with 3, and a new name is enough to
     lose the 2 for good.

2. **Undoing a typed move of scenery loses a win that's good both before and after the move.**
   - Input: copy First Light, and win with 90° 5%, -90° 5% and 10° 55%, for a par of 3. Move the hedge
     from 590, 590 by typing 120 for Across and then 280 for Down. Win with -135° 100%, for a par of
     1. Go back to building, and Undo twice, which puts the hedge back at 590, 590.
   - Right: par 1. "Undoing a change to the scenery keeps what I've won since", and the ticket treats
     typing and dragging alike. That shot does win with the hedge at 590, 590, and if the hedge is
     dragged to 120, 280 instead, Undo leaves the par at 1.
   - Seen: the first Undo, to 120, 590, says "The par of 1 is lost". After the second, the par and the
     best score are 3, and the shorter round is gone for good.

3. **A par can be lost without the workshop ever saying so.**
   - Input: at 390 by 800 with touch, play Dogleg's short win, and go back to building. With the page
     at its top, choose mirror B and type 111 for Across. Without pressing Enter, tap "+ Tank".
   - Right: "The par of 2 is lost." The ticket has it said whenever a change costs a field its par.
   - Seen: the par and the link are gone, and the message isn't drawn in any frame. With a mouse,
     it's gone by the end of the click, and the same goes for clicking Sunbeam or dragging the shed.
     If a level's number is clicked instead, nothing is said there either, and Undo's steps are gone.

4. **On a phone, the tap that takes in a half-typed place can do nothing else.**
   - Input: as in 3, or at 375 by 667, but scroll to the foot of the page. Type 111 for B's Across,
     and tap Play or "+ Hedge".
   - Right: the field is played, or a hedge is added, as happens with the page at its top.
   - Seen: the place is taken in, the page jumps by 56 pixels, and the button isn't pressed.

### For the owner to decide

README.md gives each of these as a choice or a limit. I saw each one, and each could cost a player
something.

- **Should scenery be able to cost a par?** The ticket has no exception, but links have to stay
  winnable. Dragging Dogleg's shed to 570, 380, into a beam, sets the par and the link aside.
- **Should a longer win replace a par that's only set aside?** Win a copy of First Light with
  -135° 100%, and type 120 for the hedge's Across. Win in bug 2's three shots, and type 590 again.
  The par is 3, though the one shot would win again.
- **Should the page say when scenery sets a half-played round aside?** On Dogleg, shoot 90° 100%, and
  remove the hedge. Play opens on the tee with no message, and the next shot replaces that round.
- **Should Undo take away shots that were played since a typed move?** On Dogleg, shoot 10° 55%. Type
  400 and 600 for the shed's place, shoot -75° 40%, and Undo both changes. The round is back to one
  shot, with no message. If the shed is dragged there instead, both shots stay.
- **Should the news of a lost par outlast the next change?** Typing a mirror's Across and then its Down
  shows it only between the two.
- **Should the workshop have Redo?** One Undo straight after Dogleg's first win takes back B's move,
  and the par with it. The workshop says so, but putting B back doesn't restore the par.
- **Should one damaged score hide every star?** With a 0 stored for Two to Turn, First Light's three
  stars are gone too, with no message. A damaged field also leaves the list with no message.

## 2027-01-09, a second look, of f524fa6

The code is the same as above, so I looked elsewhere, in the released page in Chromium. I tried
drags on a scrolled page, scenery that's taken out of a beam's way, double clicks, keys with
modifiers and in boxes, odd names through a link, odd addresses, blocked storage, small windows, and
a round of 100 hard shots. On the nine levels I mixed 225 shots, Undos, reloads and changes of level,
and each round came back as it was. I then won a copy of each level, sent it, won it again in a
fresh profile, and watched its maker. I found no fault in SPEC.md's rules.

I also ran the rules' tests as JavaScript, by `stet test --js site/src/rules`. Of 125, the one at
ball.tests:59 fails, by a fault of the toolchain: there, `some(Target.fence) == some(Target.fence)`
is false. I found no such comparison in the page's own code.

### Bugs, worst first

Each case starts with nothing saved.

1. **When the field's top is scrolled out of the window, a piece that's pressed jumps up the field.**
   - Input: at 390 by 800 with touch, play Dogleg's short win, and go back to building. Scroll down
     just far enough to show "Copy link". Tap mirror B, with a finger that slips by one pixel.
   - Right: B is chosen, and stays at 110, 504, with par 2. README.md says that a tap isn't a change.
   - Seen: the page scrolls under the finger, B goes to 112, 438, and the par and the link are lost.
     The workshop says so, and Undo restores them.
   - Real drags go wrong too. At 375 by 667, scrolled in the same way, drag the hedge 20 pixels to
     the left. It should land at 546, 590, and lands at 546, 259. With a mouse, at 960 by 1000, a
     click on B that slips by a pixel sends it to 111, 423.

2. **Moving scenery out of a beam's way throws away the round that it was blocking.**
   - Input: copy First Light, and put the shed at 320, 240. Play 10° 55%, which leaves A on 9 and its
     beam on the shed. Go back to building, drag the shed to 570, 140, and play.
   - Right: the shot isn't lost. The ticket keeps the half-played round, and README.md says that it
     "stands if its shots lead to the same notches and the same place", which they do. They now light
     the tower as well, and neither says whether that should set the par.
   - Seen: the field opens on its tee, with A on 7, no shots, no par and no message.

3. **Leaving a link panics if its address has a doubled slash.**
   - Input: open the page at `//` in place of `/`, on a server that allows it, as Python's
     http.server does. Win Dogleg, and copy its link, which keeps the `//`. Open that in another
     browser, click level 5, shoot 61° 95%, and reload.
   - Right: High Noon opens with no error, and is still open after the reload.
   - Seen: the click gives an uncaught error and "Something went wrong." The link stays in the
     address, so the reload opens Dogleg. A backslash in the query gives the same error.

4. **A new mirror is put on top of other pieces, though there's room for it.**
   - Input: copy Last Light, and click "+ Mirror".
   - Right: README.md says that a new piece goes where there's room. With F at 617, 353 the field is
     sound, though that's a tight fit.
   - Seen: F is put at 360, 360, over the tower and the tank, and the field can't be played.

### For the owner to decide

- **Should removing scenery cost a par because the maker's shots now win sooner?** Copy First Light,
  remove the tank, and put the tower at 320, 120 and the shed at 320, 240. Add B at 170, 120, on
  notch 2, with no sunbeam. Win with 10° 55% and 48° 40%, and remove the shed. The par and the link
  are lost, and "This scenery spoils your winning round", though its first shot now wins.
- **Should opening the field that's already open clear Undo?** Win Dogleg, and move B to 111, 504.
  Open Dogleg from "My fields". Undo is now disabled, so the par is gone for good. README.md keeps
  Undo's steps "until the field is left".
- **Should a double click on Remove take a mirror too?** Win Dogleg, choose the shed, and double-click
  Remove. The shed and mirror A both go, and so does the par. Undo brings them back.
- **Should Restart be where Next was?** Shoot 89° 70% on Two to Turn, and win First Light. At 390 by
  800, tap the middle of Next twice, half a second apart. The second tap ends Two to Turn's kept
  round, which no Undo brings back. At 0.3 seconds or less, it's ignored.
