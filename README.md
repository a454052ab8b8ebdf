# Knock the Mirrors Round

The motors have failed at a toy solar plant, and its keeper has only a rubber ball. Bank it through
a field of pivoting mirrors, knocking each one round until every sunbeam rests on the tower. There
are nine levels, from dawn to dusk, each with a par.

- **Pull back anywhere on the field, and let go.** Or use the sliders, or the arrow keys and Space.
  The next shot is from wherever the ball stops.
- **A blow turns a mirror by up to four clicks,** and by more the harder it is and the nearer the tip.
  If the ball is touching the brass pivot when it strikes, it gives none.
- **While you aim,** dots show the ball's way until just after its first mirror, or to its third
  bounce if it meets none. Blue shows where that would leave the mirrors and their beams.
- **Par earns three stars,** and up to twice par earns two. Undo is free, and so is the chart, which
  marks each mirror's right notch. After a win, you can watch the keeper's own round.
- **The day is saved once all nine levels are won,** in any order. Every win then says so, with the
  total of stars, and Next offers the following level, if there is one. Until then, Next offers the
  first level after this one that hasn't been won, going round from 9 to 1.
- **In the workshop,** you can build a field of your own, win it to set its par, tidy its scenery, and
  send it as a link.

The browser keeps each level's and field's best score and unfinished round, your own fields, and
whether the sound is on.

The page is HTML and SVG, written in Stet. Stet's pages are experimental, and this one has only been
tried in Chromium.

    stet run --watch    # serves it at http://127.0.0.1:8080
    stet test           # runs the tests, some of them in Chromium
    stet prove          # proves the claims
    stet release        # writes the site to site/dist

## Half-played rounds

- Each level keeps the player's unfinished round, through a reload or a visit to other levels. It
  comes back with the same notches, ball and count of shots, and Undo still goes back to the tee.
- A shot that's still rolling isn't kept, and nor is a won round or the keeper's.
- Clicking the open level's number leaves an unfinished round as it is. Restart and R end it.
- The page opens on the level that was last open if that has a kept round, and otherwise on the
  first that hasn't been won.
- A kept round that's damaged is dropped, which costs no stars and no other round.
- Two tabs on different levels keep both rounds. On one level, the later change stands.
- Reloading or changing level never earns a star or costs one.

The ticket left these open:

- A tab that's reloaded goes by its own last level. A new tab goes by the level that was last opened
  or played in any.
- A tab doesn't follow another's play on the same level. It gets that round when it next opens it.
- Play again and Try it yourself are restarts. Undoing a win leaves an unfinished round, which is
  kept, and so are the stars.
- A round comes back with nothing under "Last shot", as after Undo. The sliders aren't kept.
- If the browser won't store a round, the page says so, and keeps it until it's reloaded.

A round is stored as its shots, with the notches and the ball's place that they led to. It's played
again from the tee, and counts as damaged if it ends anywhere else.

## The workshop

"Copy to the workshop" makes the player's own copy of the open level or field, as it starts. The
browser keeps up to 20, which "My fields" lists, opens and deletes. Deleting asks first.

- A field has one to six mirrors, a tower, a tee, and up to eight tanks, sheds and hedges. A hedge
  lies across or down, and is 60 to 420 paces long. A name has 1 to 24 characters.
- Each mirror has a starting notch, and may have a sunbeam. The sun goes in steps of 15°, from the
  right, over the top, to the left.
- Places are whole paces from the top left corner, and are dragged or typed. A place or a length
  that's refused gets a message with what's allowed. Undo takes back a change, and restores what
  that dropped.
- There's one refusal at most, for the latest entry. It covers no control, and goes once an entry is
  accepted.
- **A field is sound** when its dials, props and ball are at least 30 paces from each other and from
  the fence, edge to edge; it has a sunbeam, and no two come in along lines less than 30 paces apart;
  and it doesn't start with every beam on the tower. An unsound one is kept, but can't be played,
  and the workshop says and marks what's wrong.
- **The maker's round** is their shortest win, of 20 shots at most. Its shots are the par, and its
  last notches are the chart. Until there is one, a field has no par, stars, chart or link. A change
  to a mirror, a sunbeam, the sun, the tee or the tower drops the maker's round, the best score and
  the half-played round. A new name drops nothing, and nor does tidying the scenery, as set out below.
- Whenever a change or an Undo costs a field its par, the workshop says so. The news lasts through
  later changes, until that par or a better one is back, or the field is won or left. If the click
  that costs the par also leaves the field, the page says so where the player arrives.
- **A link** holds the field, its name and the maker's round, and opens that field to play. It's
  refused if it's damaged, if its field is unsound or beyond the limits, or if its round doesn't win
  on its last shot. The page then says so, and opens as usual. Beating a link's par doesn't change
  it, and opening one never adds to the player's fields or changes them.
- **Each field keeps its own best score and half-played round,** whatever its name. A win on one
  offers no Next, and nothing done in the workshop or through a link changes the day's stars or
  kept rounds. A damaged field costs no other field, and no stars.

The ticket left these open:

- A place is a piece's middle, from 0 to 720 each way. A gap is measured to a prop's outline, with
  its corners cut off. A name is trimmed, and its characters are counted as Unicode's code points.
- A copy has the same name, and no par or score, even if it's of a field that has them. A new piece
  goes where there's room, and a new mirror is on notch 12, with a sunbeam.
- A typed value counts at Enter or when its box is left, and a drag when it's let go. A tap, or a
  value that's the same as before, isn't a change. A press doesn't scroll the page, and a drag moves
  a piece just as far as the finger or the mouse moves, even if the page is scrolled meanwhile.
- A refusal is shown under Undo and Play, or for a name, beside its box. It also goes with any other
  change, an Undo or Play, unless that same click took the entry in, and it goes when the field is
  left. Each toast takes the place of the one before, apart from one about a lost par.
- Undoing a change to a mirror, a sunbeam, the sun, the tee or the tower drops what was played
  since, but undoing a new name drops nothing. Undo's steps last through Play and Back to building,
  until the field is left or the page is reloaded.
- Of two wins that are as short, the first stays the maker's round. One of over 20 shots is kept as
  the best score, with no stars.
- Each link is a field of its own, so one that's sent again with a new name or a shorter round
  starts afresh. A sent field can be passed on by Copy link, and is in no list.
- A reload goes back to the workshop, or to the link in the address. Otherwise the page opens on a
  field just as it does on a level: if that was last open, and has a kept round.
- A tab follows another's changes to its open field, and forgets its own Undo steps. If it was
  playing a field that's been laid out anew, it goes to the workshop, and says so.
- A shot goes on rolling behind "My fields". If it wins, the list and the field that opens from it
  have that win, even if the browser won't store it.
- A stored field that can't be read is left out of the list, and isn't one of the 20. One whose
  maker's round no longer wins is kept, with no par, as if scenery had spoiled it.
- If the browser won't store a change or a win, the page says so, and keeps it until the field is left.

### Tidying the scenery

Tanks, sheds and hedges are scenery. Adding, moving, removing or reshaping one keeps the maker's
round, with its par, chart and link, the best score and the half-played round. Copy link then gives
the field as it now looks. Undoing such a change keeps what's been won since. Undoing several in a
row keeps what undoing them as one would, whatever the places in between.

**The exception is scenery that spoils a round.** The ticket asks for no exception, but scenery
stops the ball and the beams, and any field that a link opens has to be won in its par. So the
rounds are played again after each change.

- The maker's round stands if the field is sound and its shots still win. The chart is where they
  now leave the mirrors.
- Otherwise it's set aside, with the par, chart, link and best score. They come back as soon as the
  scenery lets those shots win again, even after a reload. A new par takes their place.
- The half-played round stands if its shots lead to the same notches and the same place. Otherwise
  the field opens on its tee, and that round is set aside until the next shot or restart.

**Scenery can also let a round win.** If the half-played round now wins, or the maker's wins sooner,
that's the player's win, on the first shot that wins. The shortest win, of 20 shots at most, is still
the maker's round, and the workshop says when scenery has given the field a new par. Undo takes such
a par back with the change, and gives back the rounds from before it.

The tickets left these open:

- A round that's set aside can win in this way too, and so can one whose ball now goes another way.
  An Undo of scenery counts as a change of it. Opening or reloading a field never gives a win.
- A half-played round that wins is over, and the workshop says so even if the par stays as it was.
  That news lasts until the par changes, or there's an Undo, a win or a change to more than scenery,
  or the field is left. Such a win ends the news of a lost par, unless the same click cost that.
- An Undo that takes back a par that scenery gave says that the par is lost.
- Across and Down are two changes, so the place between them can let a round win. Undo gives that
  round back, in place of any begun since.
- New scenery goes clear of both rounds' ball and of the winning beams, if there's room.
- Undo keeps the shortest of the round from before the change and all those won since, of those that
  win on the layout that it goes back to. Of two that are as short, it keeps the earlier. If none
  wins there, the shortest that was won since is set aside.
- Undo brings back a half-played round that the change spoiled, in place of any begun since.
- A best score of over 20 shots has no round to play again, so no scenery spoils it.
- A par counts as lost if the field is left with none, or with a longer one. Each one that's lost is
  told of, and another tab that has the field open says so too. A reload ends the news, as leaving
  does. Going by "My fields" straight to another field counts as one click.

## On a phone

At 375 by 667 and at 390 by 800, the whole field fits in the window with the count of beams, both
sliders, Shoot and Undo, and at 390 by 800 that takes no scrolling. After a win, the whole field,
the stars and the main button are in view, and nothing covers the field. At any size, each sun's
rays are drawn whole, and the first hint covers none of the ground inside the fence. A mirror's
white, blue and green numbers keep clear of each other and of the forecast's ball: one that's crowded
goes to the mirror's other end, or else outside the dial. In the workshop, the whole field fits with
Undo, Play, what's wrong and the chosen piece's place.

In a window under 700 pixels wide, the commentary and the beams' routes go below the controls. If a
window is too short for both the field and a win's result, the result is shown. The layout is only
tested, and not proved.

## Limits

- If any saved score is damaged, all the stars are set aside, under the key `progress.unread`.
- A browser that's killed can lose its last minute of saves.
- A long round takes a moment to come back: about half a second for a thousand hard shots.
- Listing or copying fields plays each maker's round again, which takes a quarter of a second at most.
- A change of scenery plays the maker's round and the half-played one again, which for a thousand
  hard shots takes a quarter of a second, and adding scenery a second or so. Its Undo plays each win
  since again, and takes about half a second for each time that so long a round was played on since.
- A win that an Undo couldn't keep can come back at a later Undo, but not after a reload or once the
  field is left, since those end Undo's steps.
- A damaged half-played round can't be told from one that's set aside, so scenery can let it win.
- A link is under 1,000 characters. Its checksum is against damage, and doesn't say who made it.
- A sent field's best score and kept round stay in the browser, with no way to delete them.

Three bugs from REVIEWS.md remain:

- A tap or a click that takes in a half-typed place can do nothing else, if that moves the page. It
  does when the page is scrolled to its foot, and the change takes away a copied link's address or
  shortens the beams' routes. The place is taken in, and a second tap works.
- If the page's address has a doubled slash, or a backslash in its query, leaving a link gives
  "Something went wrong", and a reload goes back to the link.
- A new piece can be put on top of others though there's just room for it, since places are only
  tried every 20 paces. That happens to a new mirror on a copy of Last Light.

## The rules that it keeps

A pace is 1/720 of the field's side. The first four rules are the brief's.

Three jobs are only tested, whatever the rule:

- **What the page shows:** its drawings, numbers, buttons and messages.
- **Saving and reading back.** The proofs limit what can be saved, and where. They don't show that
  anything is saved, that damage is noticed, or what two tabs do.
- **The workshop's use of the rules.** Its rules are proved for one change or one Undo, on the field
  that they're given. It isn't proved that the workshop gives them the field as it was last saved,
  or the right step to undo and all that's been played since. So the proofs don't rule out losing a
  par, or not being told.

| Rule | Proved | Also only tested |
|-|-|-|
| Each mirror always rests on one of its numbered notches. | A mirror is always on a notch from 1 to 12, and turns a notch at a time. The clicks that it has made, and has still to make, are just those that its blows gave it. Play never moves a pivot, a prop or the sun. | That it finishes turning. |
| A blow at its pivot never turns it. | A blow is at the pivot just when the ball touches the brass, as set out below. It then doesn't change where the mirror will stop, even if that's still turning. A mirror at rest stays as it is, unless the ball strikes it clear of the brass. | That the ball and the brass are drawn at the sizes that the rule uses. |
| A beam counts only if its traced path reaches the tower unblocked. | A beam starts where the sun comes in, and passes through no prop, mirror or fence. It bends only at a mirror's glass, by the law of reflection. It's followed until something stops it, for up to 24 straight stretches, and counts just when that's the tower, within a pace. A round is won just when everything is still and every beam counts. | The table of sines that gives the 24 directions. |
| No beam is credited twice. | Each beam on the tower is counted once. No level or sound field has two sunbeams in one place. | |
| A mirror turns by where and how hard it's hit. | A blow lands where the ball is along the glass, to the nearest pace. Between the tips, its force is the ball's speed across the glass, to within 7 paces a second. It gives at most four clicks, never swings the glass toward the ball, and never gives fewer for being harder or further out. A ball that strikes an outer half is clear of the brass, and at 300 paces a second across the glass it always turns the mirror. | That a ball which reaches the glass strikes it, and never passes through. The force on a tip. How the ball rebounds. |
| Undo takes back one shot. | It gives back the round exactly as it was before the player's last shot, even one that's still rolling, and so on back to the tee. The player can't undo or shoot in the keeper's round. | That the button and the key do this. |
| Only the player's own wins are saved. | Only a round that the player has won on a level can change the day's scores, and every such win is passed on to be saved. The level keeps the fewer of its shots and the old best, and no other level's score changes. | |
| A round that comes back is exactly the one that the player's shots made on that level or field. | On the same layout, a kept round comes back exactly, with all that Undo goes back to. Whatever is stored, only an unfinished round of that level or field comes back. The keeper's round, a rolling shot and a round on another level or field don't replace it. | That it's kept after each shot, Undo and restart. Which level the page opens on. |
| Reloading or changing level never earns a star or costs one. | A round that comes back is never a won one. Opening a level or keeping a round never writes over the stars. | |
| "The day is saved!" follows a win just when all nine levels have been won. | The day counts as saved just when each level has a score. Next is then the following level, if there is one. Until then, it's the first after this one that has no score, going round. | The total of stars. |
| A shot goes as its forecast says. | A forecast is the start of the real shot, with the same bounces. It ends where the ball then is, and has the notches that the mirrors are then turning to. | How far it looks, the rest of its trail, and that it's for the aim that's shot. |
| Only a sound field can be played, and the first five rules hold on it. | Every game is on a level or a sound field, and those five rules are proved for any such layout. A field is refused just when it fails a test of soundness. On a sound one, pieces are at least 30 paces apart, measured at every half pace, and each beam comes in on open ground. | That play starts with each piece where its maker put it. The pieces' sizes, the gaps to the fence and between sunbeams, and that a gap of 30 is never refused. |
| Any field that a link opens can be won in its par. | Whatever a link holds, a field that it opens is sound, and a player can win it from the tee in just its par, which is 20 at most. | |
| A later change never alters a link that's been sent. | A link opens with the name, layout and maker's round that it was made from, and needs nothing but itself to do so. | That every field with a par gets a link, and that the page's address carries it whole. |
| The maker's round is their shortest win. | A par is always a real win on the field as it's now laid out. A win replaces the maker's round just when it's the player's, on their own field, shorter, and of 20 shots at most. A change to a mirror, a sunbeam, the sun, the tee or the tower drops it, and a new name doesn't. | That the chart has that round's last notches. |
| Scenery costs a par only if it spoils the maker's round. | A change of scenery keeps the maker's shots, unless it lets a round win as set out next. If the field is then sound, and they win it on the last one, its par and best score are at least as good. A par counts as lost just when there's now none, or a longer one, and through each later change until it or a better one is back. | What becomes of a best score of over 20 while a round is set aside. Where new scenery goes. That a win or leaving ends the news of a lost par. |
| A round that scenery lets win is the player's win. | If the maker's shots or the half-played ones win after a change of scenery, on any shot, the best score is at least as good as that win, and so is the par if it took 20 or fewer. The maker's round is only ever made of the first shots of one of those two. The change leaves the half-played round's shots as they are, unless they win. | That a half-played round which wins is then over. That an Undo lets one win in the same way. |
| Undo restores all that a change dropped. | Undoing a new layout, with nothing played since, gives back the field and the half-played round exactly. After more play, it leaves a par and a best score at least as good as before the change, and the same maker's round if the par is the same. Undoing a change of scenery leaves a par at least as good as each win since, of 20 shots or fewer, that wins on the layout that it goes back to, whatever the places in between. Undoing any other new layout puts the field back just as it was. | The half-played round, and a best score of over 20, after more play. That several Undos keep just what one would. |
| Nothing done in the workshop, or through a link, changes the day's stars or kept rounds. | A win on a field never counts in the day. A field, its score and its round are never stored in a level's place. In the workshop, a level's round takes no shot, Undo or restart. | That the page knows when it's in the workshop, and that no shot is left rolling there. |
| Opening a link never adds to the player's fields or changes them. | Following a link saves no field, and a win is stored only on the field that it was played on. Only Copy makes a new field, when it has found fewer than 20, and Delete acts only after a yes. | That saving a change never adds a field or removes one. Finding the stored fields. |

### Where the proofs stop

- None says that the page can't crash or hang. Those about what a click or a key can do rest on
  Stet's model of a page, which is experimental.
- A beam is proved clear of each thing's outline exactly, and of the ground inside it at every
  thousandth of a pace.
- Measuring a blow is proved for a ball that's on the field and no faster than a full shot. That it
  always is so is only tested.
- A turning mirror can swing into the ball, and the proof about an outer half leaves that out. The
  proof of a blow's force leaves out a ball that's more than 5 paces into the glass. The proof of
  which way the glass swings leaves out one within a pace of the mirror's middle line.

Three rules hold because they're checked on every call:

- A kept round is played again, and is dropped unless it ends as it was stored.
- A field is tested for soundness each time that it's opened to play.
- A maker's round is played again, from a link or after a change of scenery or its Undo, to see
  that it wins.

A number that's out of its range, such as a notch, is refused as a link or a stored field is read.
Anywhere else, it would stop the action with an error.

### What the tests do

- They compare beams and blows with a plain model on all nine levels, and the forecast with the real
  shot from wherever the ball stops. They also see that the ball stays on open ground and stops, and
  that every level can be won within par.
- They read back the field on every level, shot after shot, and measure it in Chromium. One plays
  the whole day through the page. Others see that the field comes into view, in eight windows, and
  that it fits the two phones with its controls and with a win's result.
- They find the edges of the brass and the ball with Chromium's pointer, to a tenth of a pace.
- They keep rounds through reloads, other levels, two tabs, damage and full storage.
- They compare a field's gaps with a plain model, and try the tests of beams and blows on random
  sound fields. They build, drag, play and send fields through the page, with two tabs, two browsers
  and a phone, and change each character of a link. None can make the browser refuse to copy one.
- They put scenery in the way of the ball and of the beams, and just clear of them, and mix changes,
  wins and Undo at random, to see that each link can be won and each field is read back as it was.
  They compare undoing several random changes of scenery with undoing one.
- They win behind "My fields", press pieces on scrolled pages with a finger and a mouse, take in a
  half-typed place by each kind of click, and see that a refusal moves and covers no control.
- No test looks at colors, ornaments, or the width of any other outline. None can see that only the
  left button starts a pull. The sounds are only tested to play without an error.
- `slow/plant_mistakes.py` plants each mistake in slow/mistakes.txt, and fails unless the proofs or
  the tests that it names catch it. It takes most of an hour, so the gate doesn't run it.

## Which blows are at the pivot

A blow is at the pivot if the ball is touching the mirror's brass hub, as the page draws them, when
it strikes that mirror. With their outlines, the hub's radius is 10.75 paces and the ball's is 12.5,
so they touch when their middles are no more than 23.25 paces apart. For a ball that's against the
glass, that's up to about 17.8 paces along it, on either side and either face.

- The ball moves in ticks of 1/240 of a second. It counts if it touches the hub at the start of the
  tick in which it strikes, or at the end, which is where the forecast draws it.
- Such a blow gives no clicks, however hard it is. A mirror that's still turning finishes the clicks
  that it already had.
- Every other blow on a mirror is on the glass, even if the ball was heading for the pivot, or
  skimmed over the hub on its way. The caps on a mirror's tips aren't part of the pivot.
- The ball rebounds from the pivot as it would from flat glass.

## Where the brief was silent

- Mirrors are silvered on both sides, so their 12 notches of 15° cover half a turn, and each dial is
  numbered round twice. A mirror's two ends block light.
- A turning mirror holds back a click that would swing it through the ball, until its next beat.
- Light passes over the ball and the keeper, and beams cross without meeting.
- Credit isn't kept. A beam that's knocked off the tower stops counting.
- When a mirror holds, the page says why: it was hit on its pivot, end on, or too lightly.
- Where the page has to scroll, a key that aims, a restart and the keeper's round bring the field
  into view. A level opens from the top, where its story is.
- Holding Space acts only once, and a second finger has no effect on a pull.

## The code

- site/src/rules/ has the rules and their claims, and knows nothing of the page. Light is traced in
  whole numbers, so that its proofs are exact. The levels are in day.stet, game.stet has a round
  with its Undo, and kept.stet writes one down and resumes it.
- There too, layout.stet has a field's pieces and limits, soundness.stet its flaws, field.stet its
  maker's round, link.stet its link, and trail.stet the ground that new scenery keeps off.
  draft.stet puts a field together with its half-played round, and has the workshop's Undo.
- solid.stet and impact.stet, in that folder, say what the claims mean by a thing's ground and by a
  true blow. They're apart from the code that they judge on purpose. The lemmas are in its proofs/.
- site/src/ has the state: play.stet for the game, aiming.stet for the next shot, saved.stet for
  the stars, and rounds.stet for the half-played rounds. fields.stet stores the fields,
  workshop.stet and dragging.stet change the open one, news.stet has what the player is told of it,
  and sending.stet follows the page's address.
- site/src/views/ has the drawings and the panel, each beside its style sheet.

A change to the physics or to a level can spoil the keeper's recorded round, and a test then says so.
It also drops any kept round whose shots no longer end as they did. A change to the physics can also
cost a field its par, and spoil links that have been sent.

It uses Stet's look, icons, dialog, toasts and shortcuts, and extra/undo in the workshop. It leaves
extra/undo out of a round, since a claim can't name the steps that it keeps. It also leaves out
extra/gestures and extra/zoomable, since a pull or a drag needs its start and end and not a pan or a
zoom, widgets/tabs, since choosing a level drops a rolling shot, and the arrow keys are needed for
aiming, and extra/data_table, since "My fields" is a short list of buttons with nothing to sort.
Wins, shots and refusals are reported in the panel and not by toasts, which would cover the field or
controls.
