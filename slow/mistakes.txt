# Mistakes for plant_mistakes.py. Each has a title, its file and the check that has to catch it,
# and then the right lines and the wrong ones.

# Numbers, marks and words.

The dial's numbers are one place out
src/views/mirrors.stet, caught by app.tests
- "{notch_after(12, steps)}"
+ "{notch_after(1, steps)}"

A notch's tag is on the wrong half of the dial
src/views/tags.stet, caught by app.tests
- if notch <= 6 {
+ if notch > 6 {

The chart's line shows where a mirror starts
src/play.stet, caught by hints.tests
- post => post.charted
+ post => post.start

A prop is drawn without one of its corners
src/views/scenery.stet, caught by app.tests
- points(prop.corners())
+ points(prop.corners()[1..])

The forecast's trail doesn't start at the ball
src/views/foresight.stet, caught by aiming.tests
- forecast.trail.map(
+ forecast.trail[1..].map(

The list of routes marks the beams that miss
src/views/panel.stet, caught by app.tests
- class.home={light.credited.has(i)}
+ class.home={not light.credited.has(i)}

A slider gives up the arrow keys
src/views/controls.stet, caught by aiming.tests
- starts_with("Arrow")
+ starts_with("Page")

The last level leads back to the first, and not to one that was skipped
src/views/victory.stet, caught by scores.tests
- scores.level_after(index)
+ scores.level_after(index).map(next => if index == 8 { 0 } else { next })

A route calls a mirror's edge its glass
src/wording.stet, caught by wording.tests
- "edge of {letter(mirror)}"
+ letter(mirror)

# Drawings and controls.

A turning mirror is drawn on the notch that it's bound for
src/views/mirrors.stet, caught by views/playfield.tests
- <g class="arms" transform="rotate({15 * mirror.notch})">
+ <g class="arms" transform="rotate({15 * mirror.final_notch()})">

The glass is drawn at half its length
src/views/mirrors.stet, caught by views/playfield.tests
- height={2 * arm_length}
+ height={arm_length}

A dial is drawn under the wrong mirror
src/views/playfield.stet, caught by views/playfield.tests
- for i, mirror in play.plant.mirrors key i { <Dial mirror={mirror}/> }
+ for i, _ in play.plant.mirrors key i { <Dial mirror={play.plant.mirrors[0]}/> }

Every mirror is lettered A
src/views/playfield.stet, caught by views/playfield.tests
- <Glass mirror={mirror} index={i}
+ <Glass mirror={mirror} index={0}

A hedge blocks beams but isn't drawn
src/views/playfield.stet, caught by views/playfield.tests
- { <Building prop={prop}/> }
+ { if prop.kind != :hedge { <Building prop={prop}/> } }

The tower's tally is drawn on every tank too
src/views/playfield.stet, caught by views/playfield.tests
- if prop.kind == :tower {
+ if prop.kind is :tower | :tank {

The beam that's drawn as credited is the next one
src/views/playfield.stet, caught by views/playfield.tests
- is_credited={play.light.credited.has(i)}
+ is_credited={play.light.credited.has(i + 1)}

A beam is drawn only as far as its second mirror
src/views/beams.stet, caught by views/playfield.tests
- beam.legs.map(leg => leg.end()))
+ beam.legs[..min(2, beam.legs.size)].map(leg => leg.end()))

A beam's lens is drawn inside the field
src/views/beams.stet, caught by views/playfield.tests
- entry - step * min(
+ entry + step * min(

The tower glows with no beam on it
src/views/beams.stet, caught by views/playfield.tests
- class.hot={@share > 0.0}
+ class.hot={@share >= 0.0}

The tower celebrates a beam that only sweeps across it
src/views/playfield.stet, caught by views/playfield.tests
- is_won={play.is_won}
+ is_won={play.light.is_complete()}

A style sheet makes the brass larger than the rules have it
src/views/mirrors.css, caught by views/playfield.tests
- .hub { fill: #e8b957;
+ .hub { scale: 1.4; fill: #e8b957;

A style sheet turns the glass off its notch
src/views/mirrors.css, caught by views/playfield.tests
- .glass { fill: #a9dcf2;
+ .glass { rotate: 15deg; fill: #a9dcf2;

The brass is drawn off the pivot
src/views/mirrors.stet, caught by views/playfield.tests
- <circle class="hub" r=
+ <circle class="hub" cx="8" r=

The grass is smaller than the field
src/views/scenery.stet, caught by views/playfield.tests
- <rect class="felt" width={field_size}
+ <rect class="felt" width={field_size - 20}

Shadows fall toward the sun
src/views/scenery.stet, caught by views/playfield.tests
- Vector.from_point(stride(sun)) * (0.7
+ Vector.from_point(stride(sun)) * (-2.7

The keeper runs after the ball
src/views/playfield.stet, caught by views/playfield.tests
- <Keeper ball={play.last_lie}
+ <Keeper ball={play.round.ball.position}

The keeper faces away from the shot
src/views/keeper.stet, caught by views/playfield.tests
- rotate({aim.degrees()})
+ rotate({-aim.degrees()})

A bump's ripple is drawn in the corner
src/views/keeper.stet, caught by views/playfield.tests
- moved_to(bump.place)
+ moved_to(bump.place * 0.0)

The ball beckons while it rolls
src/views/playfield.stet, caught by views/playfield.tests
- is_ready={play.can_shoot}
+ is_ready={not play.is_won}

A pull is drawn a frame's width from the pointer
src/views/playfield.stet, caught by views/playfield.tests
- paces_a_pixel(event) - corner
+ paces_a_pixel(event) - corner * 0.0

A pull is labeled with its bearing in place of its power
src/views/keeper.stet, caught by views/playfield.tests
- "{shot.power}%"
+ "{shot.bearing}%"

The foreseen mirror is drawn turned the other way
src/views/mirrors.stet, caught by views/playfield.tests
-       transform="rotate({15 * mirror.notch})"
+       transform="rotate({-15 * mirror.notch})"

The forecast doesn't mark where the ball will come to rest
src/views/foresight.stet, caught by views/playfield.tests
- if forecast.comes_to_rest { 0 }
+ if forecast.comes_to_rest { 1 }

The chart's marks have x and y swapped
src/views/mirrors.stet, caught by views/playfield.tests
- Vector.from_point(pivot)
+ Vector.from_point(Point { x: pivot.y, y: pivot.x })

The village's sun rises where it should set
src/views/village.stet, caught by app.tests
- 180.0 + 164.0 * above.x
+ 180.0 - 164.0 * above.x

The village's mast is lit only by a win
src/views/village.stet, caught by app.tests
- is_lit={light.credited.size > 0}
+ is_lit={light.is_complete()}

The timetable marks the wrong level as open
src/views/timetable.stet, caught by app.tests
- index == play.level_index
+ index - 1 == play.level_index

A screen reader is told of stars that weren't earned
src/views/timetable.stet, caught by scores.tests
- "{count} of 3 stars"
+ "3 of 3 stars"

The Shoot button looks ready while the ball rolls
src/views/controls.stet, caught by aiming.tests
- aria-disabled={not play.can_shoot}
+ aria-disabled={play.is_won}

A right click doesn't drop a pull
src/views/playfield.stet, caught by aiming.tests
- if not event.touch {
+ if event.touch {

A pull outlasts the window's losing the focus
src/aiming.stet, caught by aiming.tests
- ["blur"]
+ ["offline"]

Holding Space shoots again and again
src/commands.stet, caught by aiming.tests
- key.key == " " and key.repeat
+ key.key == "Tab" and key.repeat

A held Space is left to the browser
src/commands.stet, caught by aiming.tests
- return key.prevent_default()
+ return

Aiming by the keys scrolls the field away
src/commands.stet, caught by app.tests
-   Window.focus("shoot")
-   show_field()
+   Window.focus("shoot")

A new level opens at the foot of the page
src/opening.stet, caught by app.tests
-   open()
-   Window.scroll("html", 0, 0)
+   open()

Any pointer that's canceled drops the pull
src/views/playfield.stet, caught by aiming.tests
- aiming.lose_pointer(event.id)
+ aiming.cancel_pull()

Every blow that gives no click is said to be end on
src/wording.stet, caught by wording.tests
- < @speed / 2.0
+ < @speed * 2.0

The forecast is of the last aim, and not of the pull
src/aiming.stet, caught by views/playfield.tests
- Forecast(play.round, @aim)
+ Forecast(play.round, @settled_aim)

# Light.

Hedges are left out of the walls
src/rules/plant.stet, caught by proof
- { walls.append(prop_walls(prop)) }
+ { if prop.kind != :hedge { walls.append(prop_walls(prop)) } }

One end of a mirror lets light in
src/rules/plant.stet, caught by proof
- from: foot_right, to: foot_left, surface
+ from: head_left, to: head_right, surface

A prop's outline is missing its last side
src/rules/plant.stet, caught by proof
- List.filled_by(corners.size, i =>
+ List.filled_by(min(corners.size, 7), i =>

A turning mirror reflects as if it had already stopped
src/rules/plant.stet, caught by proof
- to: head_left, surface: :glass(index, mirror.notch)
+ to: head_left, surface: :glass(index, mirror.final_notch())

A beam is credited at a water tank
src/rules/light.stet, caught by proof
- leg.lands_on == :prop(:tower)
+ leg.lands_on is :prop(:tower) | :prop(:tank)

A level has two sunbeams in one place
src/rules/day.stet, caught by proof
- Post { x: 240, y: 568, start: 7
+ Post { x: 152, y: 568, start: 7

# Blows.

A click skips to the last notch
src/rules/mirror.stet, caught by proof
-   step = @owed.clamp(-1, 1)
+   step = if @owed.abs() == 2 { @owed + @owed / 2 } else { @owed.clamp(-1, 1) }

A blow is measured against the notch that the mirror is bound for
src/rules/ball.stet, caught by proof
- Vector.from_point(stride(mirror.notch))
+ Vector.from_point(stride(mirror.final_notch()))

A blow's force is a tenth too great
src/rules/ball.stet, caught by proof
- i16(axis.cross(push).round()
+ i16(axis.cross(push * 1.1).round()

A blow on a tip has the force of one on the glass
src/rules/ball.stet, caught by rules/round.tests
- push = away * (@velocity.dot(away) / away.dot(away))
+ push = @velocity

The ball goes through the very tip of a mirror
src/rules/ball.stet, caught by rules/round.tests
- reach = F64(arm_length + half_thickness)
+ reach = F64(arm_length - half_thickness)

A mirror swings through the ball
src/rules/round.stet, caught by rules/round.tests
- if not ball.would_slip_through(clicked) { mirror = clicked }
+ if not ball.would_slip_through(mirror) { mirror = clicked }

# Undo, saving and the forecast.

Undo keeps the round from just after the shot
src/rules/game.stet, caught by proof
- @earlier.push(before)
+ @earlier.push(if aim.power == 77 { @round } else { before })

The keeper's round can be undone
src/rules/game.stet, caught by proof
- if @shooter == :keeper { return }
+ if @shooter == :keeper and @round.is_won() { return }

The page's Undo takes back two shots
src/play.stet, caught by proof
-   @game.take_back()
+   for _ in 0..2 { @game.take_back() }

The keeper's win counts as the player's
src/rules/game.stet, caught by proof
- { @shooter == :player and @round.is_won() }
+ { @round.is_won() }

A round is handed over to be saved while it's still moving
src/play.stet, caught by proof
- if @game.is_players_win() { record_win(@game) }
+ if @game.is_players_win() or @light.is_complete() { record_win(@game) }

A win is saved under the level's hour
src/rules/progress.stet, caught by proof
- @record(levels[index].name, shots)
+ @record(levels[index].hour, shots)

The forecast starts at the ball only from the tee
src/rules/forecast.stet, caught by rules/forecast.tests
- [start.ball.position], bumps
+ [if start.shots == 0 { start.ball.position } else { Vector {} }], bumps

The forecast shows a mirror partway through its turn
src/rules/forecast.stet, caught by proof
- Mirror(mirror.pivot, mirror.final_notch())
+ Mirror(mirror.pivot, mirror.notch)

# Slips that a looser claim would permit.

A mirror goes the long way round, toward the ball
src/rules/mirror.stet, caught by proof
- @owed += blow.clicks()
+ @owed += blow.clicks().floor_mod(12)

A blow is given four times, so four clicks become sixteen
src/rules/round.stet, caught by proof
- { @plant.mirrors[index].strike(blow) }
+ {
+     @plant.mirrors[index].strike(blow)
+     if blow.clicks() == 4 {
+       @plant.mirrors[index].strike(blow)
+       @plant.mirrors[index].strike(blow)
+       @plant.mirrors[index].strike(blow)
+     }
+   }

A round is won while the ball still rolls straight up or down
src/rules/ball.stet, caught by proof
- { @velocity != Vector {} }
+ { @velocity.x != 0.0 }

A beam that's relayed to the tower isn't credited
src/rules/light.stet, caught by proof
- @legs.last() is some(leg) and leg.lands_on == :prop(:tower)
+ @legs.size <= 2 and @legs.last() is some(leg) and leg.lands_on == :prop(:tower)

The player's shot is taken as the keeper's
src/play.stet, caught by proof
- @game.shoot(shooter, aim)
+ @game.shoot(if shooter == :keeper { shooter } else { @game.shooter }, aim)

Undo works in the keeper's round
src/play.stet, caught by proof
-   @game.take_back()
+   if @is_keepers_round { @game = Game(@course, shooter: :keeper) }
+   @game.take_back()

The player's controls shoot for the keeper
src/aiming.stet, caught by proof
- play.shoot(:player, @aim)
+ play.shoot(if play.is_keepers_round { :keeper } else { :player }, @aim)

# Outlines, and the page on a phone.

A style sheet thickens the brass's outline
src/views/mirrors.css, caught by views/playfield.tests
- .hub { fill: #e8b957;
+ .hub { stroke-width: 12; fill: #e8b957;

A style sheet thickens the ball's outline
src/views/keeper.css, caught by views/playfield.tests
- .rubber { fill: #f0523c;
+ .rubber { stroke-width: 12; fill: #f0523c;

A sun's rays are cut off by the picture's edge
src/views/beams.stet, caught by views/playfield.tests
- / 2.0 - 1.0)
+ / 2.0 + 2.0)

The first hint covers the ground
src/views/help.css, caught by app.tests
- top: 96%;
+ bottom: 0.5%;

On a phone, the commentary pushes the controls out of the window
src/views/panel.css, caught by app.tests
- .commentary { order: 1 }
+ .commentary { order: 0 }

A win scrolls the field away
src/views/victory.stet, caught by app.tests
- Window.scroll_into_view("field")
+ // It stays where the focus took it.

# Kept rounds, and the day's end.

Undo forgets the first aim, and not the last
src/rules/game.stet, caught by proof
- _ = @aims.pop()
+ _ = @aims.remove(0)

A won round is kept
src/rules/kept.stet, caught by proof
- or not game.round.can_shoot()
+ or game.round.is_moving()

A kept round isn't compared with where its shots lead
src/rules/kept.stet, caught by rules/kept.tests
- if KeptRound.of(game) == self {
+ if KeptRound.of(game)?.level == @level {

A long round never comes back
src/rules/replay.stet, caught by proof
- if not game.shoot(:player, aim) { break }
+ if count > 5000 or not game.shoot(:player, aim) { break }

A round is kept in place of the stars
src/rounds.stet, caught by proof
- Storage.set(:local, key, none)
+ Storage.set(:local, "progress", none)

A shot that's rolling wipes out the kept round
src/rounds.stet, caught by proof
- or game.round.is_moving() { return }
+ { return }

An Undo on the tee wipes out another tab's round
src/play.stet, caught by rounds.tests
- if @round.shots == 0 or @is_building { return }
+ if @is_keepers_round or @is_building { return }

An Undo isn't kept
src/play.stet, caught by rounds.tests
-   @game.take_back()
-   rounds.keep(@game)
+   @game.take_back()

A restarted round comes back
src/play.stet, caught by rounds.tests
- shooter: shooter)
-   rounds.keep(@game)
+ shooter: shooter)

A reload takes a tab to another tab's level
src/rounds.stet, caught by rounds.tests
- Storage.get(:session, last_open_key)
+ Storage.get(:local, last_open_key)

Nine scores of any name save the day
src/rules/progress.stet, caught by proof
- levels.all(level => @best.has(level.name))
+ @best.size >= levels.size

The day is only said to be saved at Last Light
src/views/victory.stet, caught by scores.tests
- if @saves_day { "The day
+ if @next_level is none { "The day

# The workshop and its links.

A tag stays under the forecast's ball
src/views/tags.stet, caught by views/tags.tests
- current = clear_place(mirror.notch, tags, nearby)
+ current = clear_place(mirror.notch, tags, [])

A gap of 29 paces is enough
src/rules/soundness.stet, caught by proof
- pub const least_gap = 30
+ pub const least_gap = 29

A prop's cut corner is taken to be deeper than it is
src/rules/footprint.stet, caught by rules/soundness.tests
- bevel: 2 * prop.bevel }
+ bevel: 2 * prop.bevel + 2 }

Two corners may come nearer than two sides
src/rules/footprint.stet, caught by proof
- slant * slant < 2 * reach * reach
+ slant * slant < reach * reach

The last prop is left out of the pieces
src/rules/layout.stet, caught by proof
- List.filled_by(@props.size, index
+ List.filled_by(min(@props.size, 7), index

A mirror with no sunbeam is in the way of one that has
src/rules/soundness.stet, caught by rules/soundness.tests
-   stand.sunlit
-     and other.sunlit
+   other.sunlit

A round that doesn't win gives a par
src/rules/field.stet, caught by proof
- is some(game) and game.round.is_won()
+ is some(game) and game.round.shots > 0

A win of 21 shots gives a par
src/rules/field.stet, caught by proof
- taken <= longest_par and
+ taken <= longest_par + 1 and

Beating a sent field's par changes it
src/rules/field.stet, caught by proof
- if @is_own() and taken <
+ if taken <

Undoing a new name drops the par
src/rules/field.stet, caught by proof
- :name_only => @name = before.name
+ :name_only => self = before

A link's checksum is ignored
src/rules/link.stet, caught by rules/link.tests
- if checksum == crc.crc32(0, whole[4..]) {
+ if checksum == crc.crc32(0, whole[4..]) or whole.size > 4 {

A field's round is kept under a level's key
src/rounds.stet, caught by proof
- { "field-round/{id.text()}" }
+ { "round/{id.text()}" }

A win on a field is handed to the day
src/play.stet, caught by proof
-   fields.record_win(game)
+   fields.record_win(game)
+   scores.record_win(game)

A restart in the workshop ends a level's round
src/play.stet, caught by proof
-   if @is_building { return }
-   @game = Game(@course, shooter: shooter)
+   @game = Game(@course, shooter: shooter)

A change keeps the half-played round
src/rules/draft.stet, caught by fields.tests
- :more_than_scenery { @round = none }
+ :more_than_scenery { @round = copy @round }

Undo doesn't restore the half-played round
src/workshop.stet, caught by fields.tests
- rounds.set_on_field(before.field.id, after.round)
+ rounds.set_on_field(before.field.id, none)

An unsteady tap moves a piece
src/dragging.stet, caught by dragging.tests
- finger_slack = 12.0
+ finger_slack = 1.0

A link stays in the address once its field is left
src/sending.stet, caught by sending.tests
- if router.fragment() == @open_fragment { return }
+ if router.fragment() == @open_fragment or @open_fragment == "" { return }

A win on a field saves the day
src/views/victory.stet, caught by fields.tests
- play.level is not none and scores.is_day_saved
+ scores.is_day_saved

# Tidying the scenery.

Tidying: the tower counts as scenery
src/rules/layout.stet, caught by proof
- Layout { ..self, props: other.props }
+ Layout { ..self, props: other.props, tower: other.tower }

Tidying: a shed keeps the par, whether or not the round still wins
src/rules/field.stet, caught by proof
- Field.with_round_and_best(@id, @name, layout, @aims, @best)
+ Field { ..self, layout }

Tidying: a round that's set aside is forgotten
src/rules/field.stet, caught by proof
- layout, @aims, @best)
+ layout, @makers_round(), @best)

Tidying: Undo drops a shorter win
src/rules/field.stet, caught by proof
- else { _ = @record_first_win(win.aims) }
+ else if @par() is none { _ = @record_first_win(win.aims) }

Tidying: a longer par isn't a lost one
src/rules/field.stet, caught by proof
- if @has_par_within(had) { none }
+ if @has_par_within(had + 1) { none }

Tidying: a round that's set aside isn't stored
src/fields.stet, caught by tidying.tests
- round: field.aims,
+ round: field.makers_round(),

Tidying: Undo leaves a half-played round spoiled
src/rules/history.stet, caught by undoing.tests
- if was_set_aside or (
+ if was_set_aside and (

Tidying: Undo brings back a half-played round that was won since
src/rules/history.stet, caught by undoing.tests
- (sitting.round is some(later) and later.is_spoiled_on(restored))
+ (sitting.round.map(later => later.is_spoiled_on(restored)) else true)

Tidying: new scenery may graze the ball
src/rules/trail.stet, caught by rules/trail.tests
- trail_margin = 18
+ trail_margin = 11

Tidying: new scenery goes in a winning beam's way
src/rules/trail.stet, caught by rules/trail.tests
- if game.round.is_won() {
+ if not game.round.is_won() {

# Keeping wins, and telling the player.

Wins: the list doesn't follow a win
src/views/shelf.stet, caught by fields.tests
- if @own.find_where(field => field.id == open.id)
+ if @own.find_where(field => field == open)

Wins: a press scrolls to the field
src/dragging.stet, caught by dragging.tests
- prevent_scroll: true
+ prevent_scroll: false

Wins: an Undo forgets what was won since
src/rules/history.stet, caught by rules/history.tests
- @wins = earlier.wins + @wins
+ @wins = earlier.wins

Wins: a maker's round that wins sooner isn't tried
src/rules/field.stet, caught by proof
- _ = @record_first_win(copy @aims)
+ _ = @record_first_win([])

Wins: a round that scenery finished isn't given back
src/rules/history.stet, caught by rules/history.tests
- if @ended_round { since.sittings.clear() }
+ if @ended_round { since.sittings.retain(_ => true) }

Wins: a lost par is forgotten at the next change
src/news.stet, caught by news.tests
- now.pars_still_lost(before, @shown.lost_pars)
+ now.pars_still_lost(before, [])

Wins: a lost par that's been seen is told of again on leaving
src/news.stet, caught by news.tests
- for par in @unseen.lost_pars {
+ for par in @shown.lost_pars {
