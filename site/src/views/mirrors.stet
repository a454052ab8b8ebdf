// A mirror, and the dial of numbered notches that it stands on.
import ../rules/compass { Point }
import ../rules/mirror {
  Mirror, Notch, arm_length, dial_radius, half_thickness, hub_outline, hub_radius, notch_after,
}
import ../rules/vector { Vector }
import ../wording { letter }
import ./drawing { moved_to, pair }
import ./tags { Tag, charted_place, numbers_radius, toward }

const ticks = List.filled_by(24, i => "M{pair(toward(i) * 49.0)} {pair(toward(i) * 54.0)}").join("")

// The numbers go round twice, so both ends of the mirror point at its notch.
pub view Dial(mirror: Mirror) {
  <g class="dial" transform={moved_to(Vector.from_point(mirror.pivot))}>
    <circle class="plate" r={dial_radius}/>
    <path class="ticks" d={ticks}/>
    for steps in 1..=24 {
      <text class="number" transform={moved_to(toward(steps) * numbers_radius)}>
        "{notch_after(12, steps)}"
      </text>
    }
  </g>
}

pub view Glass(mirror: Mirror, index: Int, tag_place: Vector) {
  <g class="mirror" transform={moved_to(Vector.from_point(mirror.pivot))}>
    <g class="arms" transform="rotate({15 * mirror.notch})">
      <rect
        class="glass"
        x={-half_thickness}
        y={-arm_length}
        width={2 * half_thickness}
        height={2 * arm_length}
      />
      <path class="shine" d="M0-42v84"/>
      <path class="caps" d="M0-50v4M0 50v-4"/>
    </g>
    <circle class="hub" r={hub_radius} stroke-width={hub_outline}/>
    <text class="letter">{letter(index)}</text>
    <Tag notch={mirror.notch} place={tag_place} class="current"/>
  </g>
}

// Where the shot that's being aimed would leave a mirror.
pub view Ghost(mirror: Mirror, tag_place: Vector) {
  <g class="ghost-mirror" transform={moved_to(Vector.from_point(mirror.pivot))}>
    <path
      class="ghost-glass"
      d="M0 {-arm_length}V{arm_length}"
      transform="rotate({15 * mirror.notch})"
    />
    <Tag notch={mirror.notch} place={tag_place} class="foreseen"/>
  </g>
}

// Where the keeper's chart says that a mirror belongs.
pub view ChartMark(pivot: Point, notch: Notch) {
  <g transform={moved_to(Vector.from_point(pivot))}>
    <path class="chart-line" d="M0 {-arm_length}V{arm_length}" transform="rotate({15 * notch})"/>
    <Tag notch={notch} place={charted_place(notch)} class="charted"/>
  </g>
}
