# Knock the Mirrors Round

The motors have failed at a toy solar plant, and its keeper has only a rubber ball. Bank it through
a field of pivoting mirrors, knocking each one round until every sunbeam rests on the tower. There
are nine levels, from dawn to dusk, each with a par.

- **Pull back anywhere on the field, and let go.** Or use the sliders, or the arrow keys and Space.
  The next shot is from wherever the ball stops.
- **A blow turns a mirror by up to four clicks,** and by more the harder it is and the nearer the tip.
- **While you aim,** dots show the ball's way until just after its first mirror, or to its third
  bounce if it meets none. Blue shows where that would leave the mirrors and their beams.
- **Par earns three stars,** and up to twice par earns two. Undo is free, and so is the chart, which
  marks each mirror's right notch. After a win, you can watch the keeper's own round.

The browser keeps each level's best round, and whether the sound is on. It doesn't keep a round
that's half played.

The page is HTML and SVG, written in Stet. Stet's pages are experimental, and this one has only been
tried in Chromium.

    stet run --watch    # serves it at http://127.0.0.1:8080
    stet test           # runs the tests, some of them in Chromium
    stet prove          # proves the claims
    stet release        # writes the site to site/dist

## The rules that it keeps

| Rule | Proved | Only tested |
|-|-|-|
| Each mirror always rests on one of its numbered notches. | A mirror's only angle is a notch from 1 to 12, even while it turns, which it does a click at a time. It's bound for the notch that its blows add up to. | That it's drawn on that notch. |
| A blow at its pivot never turns it. | A mirror at rest stays just as it is, unless the ball strikes it more than 10 paces from its pivot. A blow gives at most four clicks, never against the push, and never fewer for being harder or further out. A firm one on an outer half always gives some. | Measuring where the ball landed and how hard, which is done in floating point. |
| A beam counts only if its traced path reaches the tower unblocked. | A path starts where the sun comes in, crosses no outline, bends only at glass and by the law of reflection, and is followed until something stops it, for up to 24 legs. It's credited just when it ends within a pace of the tower. A round is won just when everything is still and every beam is credited. | That the outlines are those of the things on the field, and the table of sines that gives the 24 directions. |
| No beam is credited twice. | The list of credited beams has no repeats, and its size is the number of beams on the tower. | That no level has two sunbeams in one place, and that the page shows that number. |

A pace is 1/720 of the field's side. It's also proved that recording a win never worsens a level's
best, or changes another's.

The proofs are about calls that return, and none covers the page's handlers or what it draws. Tests
cover those, and also that the ball stays on open ground and stops, that a shot begins as its
forecast says, and that every level can be won within par. One plays the whole day through the page.
The sounds are only tested to play without an error.

## Where the brief was silent

- Mirrors are silvered on both sides, so their 12 notches of 15° cover half a turn, and each dial is
  numbered round twice. A mirror's two ends block light.
- The pivot is the brass hub, and takes up the middle fifth of a mirror.
- Light passes over the ball and the keeper, and beams cross without meeting.
- Credit isn't kept. A beam that's knocked off the tower stops counting.

## The code

- site/src/rules/ has the rules and their claims, and knows nothing of the page. Light is traced in
  whole numbers, so that its proofs are exact. The levels are in day.stet.
- site/src/ has the state: play.stet for the round, aiming.stet for the next shot, and saved.stet
  for what's kept.
- site/src/views/ has the drawings and the panel, each beside its style sheet.

A change to the physics or to a level can spoil the keeper's recorded round, and a test then says so.

It uses Stet's look, icons, dialog, shortcuts and undo. It leaves out extra/gestures and
extra/zoomable, since a pull needs its start and end and not a pan or a zoom, and widgets/tabs, since
choosing a level starts a round, and the arrow keys are needed for aiming. Wins and shots are
reported in the panel and not by toasts, which would cover the controls.
