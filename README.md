# Knock the Mirrors Round

The motors have failed at a toy solar plant, and its keeper has only a rubber ball. Bank it through
a field of pivoting mirrors, knocking each one round until every sunbeam rests on the tower. There
are nine levels, from dawn to dusk, each with a par.

- **Pull back anywhere on the field, and let go.** Or use the sliders, or the arrow keys and Space.
  The next shot is from wherever the ball stops.
- **A blow turns a mirror by up to four clicks,** and by more the harder it is and the nearer the tip.
  If the ball is touching the brass pivot when it strikes, it gives none.
- **While you aim,** dots show the ball's way until just after its first mirror, or to its third
  bounce if it meets none. Blue shows where that would leave the mirrors and their beams.
- **Par earns three stars,** and up to twice par earns two. Undo is free, and so is the chart, which
  marks each mirror's right notch. After a win, you can watch the keeper's own round.

The browser keeps each level's best round, and whether the sound is on. It doesn't keep a round
that's half played.

The page is HTML and SVG, written in Stet. Stet's pages are experimental, and this one has only been
tried in Chromium.

    stet run --watch    # serves it at http://127.0.0.1:8080
    stet test           # runs the tests, some of them in Chromium
    stet prove          # proves the claims
    stet release        # writes the site to site/dist

## The rules that it keeps

| Rule | Proved | Only tested |
|-|-|-|
| Each mirror always rests on one of its numbered notches. | A mirror's only angle is a notch from 1 to 12, even while it turns, which it does a click at a time. It's bound for the notch that its blows add up to. | That it's drawn on that notch. |
| A blow at its pivot never turns it. | A blow is at the pivot just when the ball touches the brass, as set out below. It then doesn't change where the mirror will stop, even if that's still turning. A mirror at rest stays just as it is, unless the ball strikes it clear of the brass. A blow on the glass gives at most four clicks, never against the push, and never fewer for being harder or further out. A firm one on an outer half always gives some. | That the ball and the brass are drawn at those sizes. Measuring where on the glass the ball landed and how hard, and that a ball on an outer half is clear of the brass. |
| A beam counts only if its traced path reaches the tower unblocked. | A path starts where the sun comes in, crosses no outline, bends only at glass and by the law of reflection, and is followed until something stops it, for up to 24 legs. It's credited just when it ends within a pace of the tower. A round is won just when everything is still and every beam is credited. | That the outlines are those of the things on the field, and the table of sines that gives the 24 directions. |
| No beam is credited twice. | The list of credited beams has no repeats, and its size is the number of beams on the tower. | That no level has two sunbeams in one place, and that the page shows that number. |

A pace is 1/720 of the field's side. It's also proved that recording a win never worsens a level's
best, or changes another's.

The proofs are about calls that return, and none covers the page's handlers or what it draws. Tests
cover those, and also that the ball stays on open ground and stops, that a shot begins as its
forecast says, and that every level can be won within par. One plays the whole day through the page.
The sounds are only tested to play without an error.

## Which blows are at the pivot

A blow is at the pivot if the ball is touching the mirror's brass hub, as the page draws them, when
it strikes that mirror. With their outlines, the hub's radius is 10.75 paces and the ball's is 12.5,
so they touch when their middles are no more than 23.25 paces apart. For a ball that's against the
glass, that's up to about 17.8 paces along it, on either side and either face.

- The ball moves in ticks of 1/240 of a second. It counts if it touches the hub at the start of the
  tick in which it strikes, or at the end, which is where the forecast draws it.
- Such a blow gives no clicks, however hard it is. A mirror that's still turning finishes the clicks
  that it already had.
- Every other blow on a mirror is on the glass, even if the ball was heading for the pivot, or
  skimmed over the hub on its way. The caps on a mirror's tips aren't part of the pivot.
- The ball rebounds from the pivot as it would from flat glass.

## Where the brief was silent

- Mirrors are silvered on both sides, so their 12 notches of 15° cover half a turn, and each dial is
  numbered round twice. A mirror's two ends block light.
- Light passes over the ball and the keeper, and beams cross without meeting.
- Credit isn't kept. A beam that's knocked off the tower stops counting.

## The code

- site/src/rules/ has the rules and their claims, and knows nothing of the page. Light is traced in
  whole numbers, so that its proofs are exact. The levels are in day.stet.
- site/src/ has the state: play.stet for the round, aiming.stet for the next shot, and saved.stet
  for what's kept.
- site/src/views/ has the drawings and the panel, each beside its style sheet.

A change to the physics or to a level can spoil the keeper's recorded round, and a test then says so.

It uses Stet's look, icons, dialog and shortcuts. It leaves out extra/undo, since a claim can't name
the steps that it keeps, and it forgets the oldest. It also leaves out extra/gestures and
extra/zoomable, since a pull needs its start and end and not a pan or a zoom, and widgets/tabs, since
choosing a level starts a round, and the arrow keys are needed for aiming. Wins and shots are
reported in the panel and not by toasts, which would cover the controls.
