// The keeper, the ball, and the marks of a shot.
import ../aiming { Pull }
import ../rules/aim { Aim }
import ../rules/ball { Bump, ball_outline, radius }
import ../rules/vector { Vector }
import ./drawing { moved_to, pair }

pub view RubberBall(position: Vector, is_ready: Bool) {
  <g class="ball" transform={moved_to(position)}>
    if is_ready { <circle class="beacon" r={radius}/> }
    <circle class="shade" cx="2" cy="3" r={radius}/>
    <circle class="rubber" r={radius} stroke-width={ball_outline}/>
    <ellipse class="gleam" cx="-4" cy="-4.5" rx="4" ry="2.8" transform="rotate(-12)"/>
  </g>
}

// Seen from above, the keeper is mostly hat. They stand further back for a harder kick.
pub view Keeper(ball: Vector, aim: Aim) {
  <g class="keeper" style.translate="{ball.x.round()}px {ball.y.round()}px">
    <g transform="rotate({aim.degrees()}) translate(0 {28 + aim.power / 8})">
      <path class="boots" d="M-5-8v-5M5-8v-3"/>
      <path class="sleeves" d="M-15-3q0 6 15 6t15-6"/>
      <circle class="brim" r="11.5"/>
      <circle class="crown" r="6"/>
    </g>
  </g>
}

pub view Elastic(pull: Pull, aim: Aim?) {
  <g class="elastic">
    <path class="band" d="M{pair(pull.from)} {pair(pull.to)}"/>
    <circle class="anchor" r="7" transform={moved_to(pull.from)}/>
    if aim is some(shot) {
      <text class="strength" y="-26" transform={moved_to(pull.to)}>"{shot.power}%"</text>
    }
  </g>
}

pub view Ripple(bump: Bump) {
  <g transform={moved_to(bump.place)}><circle class="ripple" r={8.0 + bump.speed / 30.0}/></g>
}
