# Knock the Mirrors Round

This is a puzzle game for a web browser. The motors have failed at a toy solar plant, and its keeper
has only a rubber ball. You bank the ball through a field of pivoting mirrors, and knock each one
round until every sunbeam rests on the tower. There are nine levels, from dawn to dusk. In the
workshop, you can also build a field of your own, win it to set its par, and send it as a link.

## Start it, and win a level

The page is HTML and SVG, written in Stet. Stet's pages are experimental, and this one has only been
tried in Chromium. With `stet` on your PATH, run this in the project's folder:

    stet run --watch

1. Open http://127.0.0.1:8080. A first visit opens First Light, whose beam ends on the fence.
2. Set the Aim slider to 10° and the Power slider to 55%. Beside "This aim", the page says "A turns
   2 clicks clockwise."
3. Click Shoot. Mirror A turns from notch 7 to notch 9, and its beam lands on the tower.
4. The page says "The tower is lit!" and "That took 1 shot, 1 under par.", and you have three stars.

You can also shoot by pulling back anywhere on the field and letting go, or by the arrow keys and
Space. The ? key lists the other keys.

## What is proved, and what is only tested

Stet's prover shows that these things hold for every input, on the levels and on any field that can
be played:

- A mirror always rests on a numbered notch, and a blow at its pivot never turns it.
- A beam counts only if its traced path reaches the tower unblocked, and no beam counts twice.
- A forecast is the start of the real shot, and Undo gives back the very round from before a shot.
- A half-played round that comes back is exactly what the player's shots make.
- Only the player's own win on a level can change the day's stars.
- A field's par is always a real win, so any field that a link opens can be won in its par.
- No change of scenery costs a par whose shots still win, and an Undo straight after a new layout
  gives back all that it dropped.

These jobs are only tested:

- **What the page shows** is only tested. That covers its drawings, numbers, buttons and messages,
  and how it fits a phone.
- **How the ball rolls and rebounds** is only tested.
- **Saving and reading back** are only tested. The proofs limit what can be saved, and where. They
  don't show that anything is saved, that damage is noticed, or what two tabs do.
- **The workshop's use of its rules** is only tested. Those are proved for one change or one Undo,
  on the field that they're given. It isn't proved that the workshop gives them the field as it was
  last saved, or the right step to undo and all that's been played since. So the proofs don't rule
  out losing a par, or not being told.

[The proofs in detail](#the-proofs-in-detail) says just how far each one goes.

## The rules

Distances are in paces, and the field is 720 paces square.

### Shots

- Each shot is from wherever the ball stopped. A round is won when everything is still and every
  beam is on the tower.
- While you aim, dots forecast the ball's way until just after its first mirror, or to its third
  bounce if it meets none. Blue shows where that would leave the mirrors and their beams.
- Undo takes back one shot, even one that's still rolling, and so on back to the tee. It's free, and
  so is the chart, which marks each mirror's right notch.
- Restart, R, Play again and Try it yourself all end the round and begin another.
- Holding Space acts only once, and a second finger has no effect on a pull.

### Mirrors and blows

- A mirror always rests on one of 12 notches, 15° apart. It's silvered on both sides, so those cover
  half a turn, and its dial is numbered round twice.
- A blow turns a mirror by up to four clicks, and by more the harder it is and the nearer the tip. A
  turning mirror holds back a click that would swing it through the ball, until its next beat.
- A blow at the pivot gives no clicks, however hard it is, though a mirror that's still turning
  finishes the clicks that it had. The ball rebounds as it would from flat glass.
- A blow is at the pivot if the ball is touching the mirror's brass hub, as the page draws them,
  when it strikes. With their outlines, the hub's radius is 10.75 paces and the ball's is 12.5, so
  they touch when their middles are no more than 23.25 paces apart. For a ball that's against the
  glass, that's up to about 17.8 paces along it, on either side and either face.
- The ball moves in ticks of 1/240 of a second. Touching the hub counts at the start of the tick in
  which it strikes, or at the end, which is where the forecast draws it.
- Every other blow is on the glass, even if the ball was heading for the pivot or skimmed over the
  hub on its way. The caps on a mirror's tips aren't part of the pivot.
- When a mirror holds, the page says why: it was hit on its pivot, end on, or too lightly.

### Beams

- A beam counts once, and only while its traced path reaches the tower unblocked. One that's knocked
  off the tower stops counting.
- Scenery, the fence and a mirror's two ends block light. It passes over the ball and the keeper,
  and beams cross without meeting.

### Stars and the day

- A win in par earns three stars, one in up to twice par earns two, and any other earns one. Each
  level keeps its best score.
- After a win, you can watch the keeper's own round. You can't shoot or undo in it.
- Only your own win on a level changes the day's stars. Reloading or changing level never earns a
  star or costs one, and nothing done on a field touches the day's stars or half-played rounds.
- The day is saved once all nine levels are won, in any order. Every win then says so, with the
  total of stars, and Next offers the following level, if there is one. Until then, Next offers the
  first level after this one that hasn't been won, going round from 9 to 1. A win on a field offers
  no Next.

### What the browser keeps

- The browser keeps your fields, whether the sound is on, and the best score and half-played round
  of each level and field, whatever its name. It doesn't keep the sliders.
- A half-played round lasts through a reload, a visit elsewhere, or a click on the open level's
  number. It comes back with the same notches, ball and count of shots, and Undo still goes back to
  the tee. As after Undo, there's nothing under "Last shot".
- A shot that's still rolling isn't kept, and nor is a won round or the keeper's. Undoing a win
  leaves a half-played round, which is kept, and so are the stars.
- A reload goes back to the workshop, or to the link in the address. Otherwise the page opens on the
  level or field that was last open if that has a half-played round, and else on the first level
  that hasn't been won.
- A damaged round is dropped. A field that can't be read is left out of "My fields", and isn't
  counted there. Neither costs any stars, or any other round or field. A stored field whose maker's
  round no longer wins is kept with no par, as if scenery had spoiled it.
- If the browser won't store something, the page says so. It then keeps a round until it's reloaded,
  and a field's change or win until the field is left.

### Several tabs

- A tab that's reloaded goes by what it last had open. A new tab goes by what was last opened or
  played in any.
- Two tabs on different levels keep both rounds. On one level, the later change stands, and the
  other tab gets that round when it next opens the level.
- A tab follows another's changes to its open field, tells of any par that they cost, and forgets
  its own Undo steps. If it was playing a field that's been laid out anew, it goes to the workshop,
  and says so.

### Building a field

- "Copy to the workshop" makes your own copy of the open level or field, as it starts. The copy has
  the same name, and no par or score.
- "My fields" holds up to 20, and opens and deletes them. Deleting asks first. A shot goes on
  rolling behind the list, and if it wins, the list and the field have that win, even if it can't be
  stored.
- A field has one to six mirrors, a tower, a tee, and up to eight pieces of *scenery*, which are
  tanks, sheds and hedges. A hedge lies across or down, and is 60 to 420 paces long.
- Each mirror has a starting notch, and may have a sunbeam. The sun goes in steps of 15°, from the
  right, over the top, to the left.
- A name is trimmed, and has 1 to 24 characters, counted as Unicode's code points.
- A place is a piece's middle, in whole paces from the top left corner, from 0 to 720 each way. A
  typed value counts at Enter or when its box is left, so Across and Down are two changes. A drag
  counts when it's let go. A tap, or a value that's the same as before, isn't a change.
- A press doesn't scroll the page, and a drag moves a piece just as far as the finger or the mouse
  moves, even if the page is scrolled meanwhile.
- A new piece goes where there's room. A new mirror is on notch 12, with a sunbeam. If it can, new
  scenery keeps clear of the winning beams, and of the ball in the maker's and half-played rounds.
- A field is *sound* when its dials, tower, scenery and ball are at least 30 paces from each other
  and from the fence; it has a sunbeam, and no two come in along lines less than 30 paces apart; and
  it doesn't start with every beam on the tower. A gap is measured from outline to outline, with
  their corners cut off. An unsound field is kept, but can't be played, and the workshop says and
  marks what's wrong.

### A field's par

- The *maker's round* is your shortest win on your own field, of 20 shots at most. Of two that are
  as short, the first stands. Its shots are the par, and its last notches are the chart.
- Without a maker's round, a field has no par, stars, chart or link. A win of over 20 shots is kept
  only as the best score, and no scenery spoils that.
- A change is of one of three kinds. **A new name** drops nothing. **A change to more than
  scenery,** which is to a mirror, a sunbeam, the sun, the tee or the tower, drops the maker's
  round, the best score and the half-played round. **A change of scenery** adds, moves, removes or
  reshapes a tank, a shed or a hedge, and keeps them all, unless it spoils a round or lets one win.

### What scenery does to a round

Scenery stops the ball and the beams, so both rounds are played again after each change of it.

- The maker's round stands if the field is sound and its shots still win. The chart is where they
  now leave the mirrors.
- Otherwise it's *spoiled*, and is set aside with the par, chart, link and best score. They come
  back as soon as the scenery lets those shots win again, even after a reload, unless a new par has
  taken their place.
- The half-played round stands if its shots lead to the same notches and the same place. Otherwise
  the field opens on its tee, and that round is set aside until the next shot or restart.
- If the half-played round now wins, or the maker's wins sooner, that's your win, on the first shot
  that wins. That holds even if the round was set aside, or its ball now goes another way. A
  half-played round that wins is over.
- An Undo of scenery is a change of scenery too, and so is the place between a typed Across and
  Down. Either can let a round win, but opening or reloading a field never does.

### Undo in the workshop

Undo takes back one change, and restores what that dropped. Its steps last through Play and Back to
building, until the field is left or the page is reloaded.

- Undoing a new name drops nothing. Undoing a change to more than scenery drops what was played
  since.
- Undoing a change of scenery takes back any win that the scenery gave. Of the maker's round from
  before and all those won since, it keeps the shortest that wins on the layout that it goes back
  to, or the earlier of two that are as short. If none wins there, the shortest won since is set
  aside.
- It also keeps the half-played round as you've played it since. But the round from before comes
  back in its place if the change spoiled that round or let it win, or if going back would spoil the
  later one and not the earlier.
- Undoing several changes of scenery in a row keeps what undoing them as one would, whatever the
  places in between. The exception is a place in between that let the half-played round win, since
  that round then comes back.

### What the workshop tells you

- A place, a length or a name that's refused gets a message with what's allowed. There's one at
  most, for the latest entry. It's under Undo and Play, or beside the name's box, and covers no
  control.
- A refusal goes when an entry is accepted or the field is left. It also goes with any other change,
  an Undo or Play, unless that same click took the entry in.
- A par is *lost* when a change or an Undo leaves the field with none, or with a longer one, even if
  scenery gave that par. Each one that's lost is told of until it or a better one is back, the field
  is won or left, or the page is reloaded.
- If the click that costs a par also leaves the field, a toast says so where you arrive. Going by
  "My fields" straight to another field counts as one click. Any other toast replaces the one
  before.
- A win that scenery gives is told of, whether or not it sets a new par. That news lasts until the
  par changes, or there's an Undo, a win or a change to more than scenery, or the field is left.
  Like any win, it ends the news of a lost par, unless the same click cost that.

### Links

- A link holds the field as it then looks, its name and the maker's round, and opens that field to
  play. No later change alters it, and a shorter win doesn't change its par.
- A link is refused if it's damaged, if its field is unsound or beyond the limits, or if its round
  doesn't win on its last shot. The page then says so, and opens as usual.
- Opening a link never adds to your fields or changes them. A sent field is in no list, and can be
  passed on by Copy link.
- Each link is a field of its own, so one that's sent again with a new name or a shorter round
  starts afresh.

### On the screen

- At 375 by 667 and at 390 by 800, the whole field fits in the window with the count of beams, both
  sliders, Shoot and Undo, and at 390 by 800 that takes no scrolling. In the workshop, it fits with
  Undo, Play, what's wrong and the chosen piece's place.
- After a win on those phones, the whole field, the stars and the main button are in view, and
  nothing covers the field. A window that's too short for both shows the result.
- In a window under 700 pixels wide, the commentary and the beams' routes go below the controls.
- Where the page has to scroll, a key that aims, a restart and the keeper's round bring the field
  into view. A level opens from the top, where its story is.
- At any size, each sun's rays are drawn whole, and the first hint covers none of the ground inside
  the fence.
- A mirror's white, blue and green numbers keep clear of each other and of the forecast's ball. One
  that's crowded goes to the mirror's other end, or else outside the dial.

## Limits

Three bugs are known:

- A tap or a click that takes in a half-typed place can do nothing else, if that moves the page. It
  does when the page is scrolled to its foot, and the change takes away a copied link's address or
  shortens the beams' routes. The place is taken in, and a second tap works.
- If the page's address has a doubled slash, or a backslash in its query, leaving a link gives
  "Something went wrong", and a reload goes back to the link.
- A new piece can be put on top of others though there's just room for it, since places are only
  tried every 20 paces. That happens to a new mirror on a copy of Last Light.

These come of how things are kept:

- If any saved score is damaged, all the stars are set aside, under the key `progress.unread`.
- A browser that's killed can lose its last minute of saves.
- A damaged half-played round can't be told from one that's set aside, so scenery can let it win.
- A win that an Undo couldn't keep can come back at a later Undo, but only while Undo's steps last.
- A sent field's best score and half-played round stay in the browser, with no way to delete them.
- A link is under 1,000 characters. Its checksum is against damage, and doesn't say who made it.

Playing rounds again takes time. Listing or copying fields takes a quarter of a second at most. A
half-played round of a thousand hard shots takes about half a second to come back. It adds a quarter
of a second to a change of scenery, a second or so to adding scenery, and half a second to an Undo
of scenery for each time that it was played on since.

## The proofs in detail

No proof says that the page can't crash or hang. Those about what a click or a key can do rest on
Stet's model of a page, which is experimental. Each item here says what's proved, and then where
that stops.

- **Notches.** A mirror turns a notch at a time, by just the clicks that its blows gave it, and play
  never moves a pivot, the tower, the scenery or the sun. That it finishes turning is only tested.
- **The pivot.** The rule is proved as it's given above, and a mirror at rest stays as it is unless
  the ball strikes it clear of the brass. The sizes that are drawn are only tested.
- **Blows.** A blow lands where the ball is along the glass, to the nearest pace. Between the tips,
  its force is the ball's speed across the glass, to within 7 paces a second, unless the ball is
  over 5 paces into the glass. It gives at most four clicks, and never fewer for being harder or
  further out. It never swings the glass toward a ball that's over a pace from the mirror's middle
  line. Unless the mirror swings into it, a ball that strikes an outer half is clear of the brass,
  and at 300 paces a second across the glass it turns the mirror. All this takes the ball to be on
  the field and no faster than a full shot. That is only tested, as are the force on a tip and that
  the ball never passes through the glass.
- **Beams.** A beam starts where the sun comes in, and bends only at glass, by the law of
  reflection. It's clear of each thing's outline exactly, and of the ground inside at every
  thousandth of a pace. It's followed for up to 24 straight stretches, and counts just when the
  tower stops it, within a pace. No two sunbeams come in at one place. When a round is won is proved
  too. The table of sines for the 24 directions is only tested.
- **The forecast** has the real shot's bounces, ends where the ball then is, and has the notches
  that the mirrors are then turning to. How far it looks, the rest of its trail, and that it's for
  the aim that's shot are only tested.
- **Undoing a shot** is proved exact, back to the tee, and so is that the player can't undo or shoot
  in the keeper's round. The button and the key are only tested.
- **The day.** Every win of the player's on a level is passed on to be saved, and changes only that
  level's best score. When the day is saved, and which level is next, are proved. Opening a level or
  keeping a round never writes over the stars. The total of stars is only tested.
- **Half-played rounds.** On the same layout, one comes back with all that Undo goes back to.
  Whatever is stored, only an unfinished round of that level or field comes back. The keeper's
  round, a rolling shot and a round elsewhere don't replace it. That it's kept after each shot, Undo
  and restart is only tested, and so is which level the page opens on.
- **Soundness.** Every game is on a level or a sound field, and a field is refused just when it
  fails a test of soundness. On a sound one, pieces are 30 paces apart or more, measured at every
  half pace, and each beam comes in on open ground. The pieces' sizes and starting places, the gaps
  to the fence and between sunbeams, and that a gap of 30 is never refused are only tested.
- **The maker's round.** Which wins replace it is proved, and so is that a change to more than
  scenery drops it and a new name doesn't. The chart is only tested.
- **Scenery.** If the maker's shots or the half-played ones win after a change of it, on any shot,
  the best score is at least as good as that win, and so is the par if it took 20 or fewer. The
  maker's round is only ever the first shots of one of those two, and neither loses a shot unless a
  round wins. That a round which wins is then over, that an Undo can let one win, where new scenery
  goes, and a best score of over 20 while a round is set aside are only tested.
- **Undo in the workshop.** After more play, undoing a new layout leaves a par and a best score at
  least as good as before it, and the same maker's round if the par is the same. If the change was
  of scenery, no win since, of 20 shots or fewer, that wins on the old layout beats the par.
  Otherwise the field is just as it was. Which half-played round then comes back, a best score of
  over 20, and that several Undos keep what one would are only tested.
- **Lost pars.** Which pars a change loses is proved, and so is which stay lost through the next.
  That a win or leaving ends the news is only tested.
- **Links.** A link opens with the name, layout and maker's round that it was made from, and needs
  nothing else to do so. That every field with a par gets one, and that the page's address carries
  it whole, are only tested.
- **Fields keep to themselves.** Nothing of a field's is stored in a level's place, and in the
  workshop a level's round takes no shot, Undo or restart. Following a link saves no field, and a
  win is stored only on the field that it was played on. Only Copy makes a field, when it has found
  fewer than 20, and Delete acts only after a yes. That the page knows when it's in the workshop,
  leaves no shot rolling there, finds the stored fields, and adds or removes none in saving a change
  is only tested.

Three rules hold because they're checked on every call:

- A half-played round is played again from its stored shots, and counts as damaged unless it ends
  with the notches and the ball's place that were stored with them.
- A field is tested for soundness each time that it's opened to play.
- A maker's round is played again, from a link or after a change of scenery or its Undo, to see that
  it wins.

A number that's out of its range, such as a notch, is refused as a link or a stored field is read.
Anywhere else, it would stop the action with an error.

## The tests

- The rules' tests compare beams, blows and gaps with a plain model, on the levels and on random
  fields, and the forecast with the real shot. They see that the ball stops on open ground, and that
  every level can be won within par. They mix changes, wins and Undo at random, and change each
  character of a link.
- The page's tests play the whole day, read back the field after each shot, and measure it in
  Chromium, in eight windows and on two phones. They build, drag, play and send fields, through
  reloads, two tabs, two browsers, damage and full storage.
- No test looks at colors, ornaments, or the width of any outline but the ball's and the brass's.
  None can see that only the left button starts a pull, or make the browser refuse to copy a link.
  The sounds are only tested to play without an error.
- `slow/plant_mistakes.py` plants each mistake in slow/mistakes.txt, and fails unless the proofs or
  the tests that it names catch it. It takes most of an hour, so it's run by hand.

## The code

    stet test       # runs the tests, some of them in Chromium
    stet prove      # proves the claims
    stet release    # writes the site to site/dist

**site/src/rules/** has the rules and their claims, and knows nothing of the page. Light is traced
in whole numbers, so that its proofs are exact. The lemmas are in its proofs/.

- day.stet has the levels, and game.stet a round with its Undo. replay.stet makes a round again from
  its shots, and kept.stet writes a half-played one down and resumes it.
- layout.stet has a field's pieces, its limits and the three kinds of change. soundness.stet finds
  its flaws, field.stet has its maker's round, link.stet its link, and trail.stet the ground that
  new scenery keeps off.
- draft.stet puts a field together with its half-played round, and history.stet is the workshop's
  Undo.
- solid.stet and impact.stet say what the claims mean by a thing's ground and by a true blow. Like
  the spec functions, model.tests, and the numbers and keys that claims spell out, they repeat the
  code on purpose. Keep them apart from what they check.

**site/src/** has the page's state, and app.stet has the claims that cover every handler.

- play.stet has the game, and aiming.stet the next shot. commands.stet has what the keys and buttons
  do, and opening.stet goes to a level or a field.
- scores.stet stores the day's best scores, rounds.stet the half-played rounds, and fields.stet the
  fields.
- workshop.stet changes the open field, with dragging.stet and typing.stet for its input. news.stet
  has what the player is told of it, and following.stet follows another tab's changes.
- shelving.stet copies, opens and deletes fields, and sending.stet follows the page's address.

**site/src/views/** has the drawings and the panel, each beside its style sheet.

Each file's tests are beside it, and the page tests share helpers.tests. Changes of scenery are in
tidying.tests, and their Undo is in undoing.tests.

A change to the physics or to a level can spoil the keeper's recorded round, and a test then says
so. It also drops any half-played round whose shots no longer end as they did. A change to the
physics can also cost a field its par, and spoil links that have been sent.

The page uses Stet's look, icons, dialog, toasts and shortcuts, and extra/undo in the workshop. It
leaves out these parts:

- A round doesn't use extra/undo, since a claim can't name the steps that it keeps.
- A pull or a drag needs its start and end, and not the pan or zoom of extra/gestures or
  extra/zoomable.
- The levels aren't widgets/tabs, since choosing one drops a rolling shot, and the arrow keys aim.
- "My fields" isn't an extra/data_table, since it's a short list of buttons with nothing to sort.
- Wins, shots and refusals are in the panel, since toasts would cover the field or the controls.
