// A postcard of the village that the plant powers. Its lamps come on as beams reach the tower.
import ../rules/compass { Heading }
import ../rules/light { Light }
import ../rules/vector { Vector }
import ./drawing { moved_to }

data House { x: Int, height: Int, paint: Literal }

const houses = [
  House { x: 92, height: 24, paint: "#e8d8b8" },
  House { x: 130, height: 34, paint: "#d98f76" },
  House { x: 168, height: 27, paint: "#9dbfc4" },
  House { x: 206, height: 31, paint: "#e0bd72" },
]

fn sun_in_sky(sun: Heading) -> Vector {
  above = Vector.from_degrees(15.0 * F64(sun) + 180.0)
  Vector { x: 180.0 + 164.0 * above.x, y: 76.0 + 56.0 * above.y }
}

pub view Village(sun: Heading, light: Light) {
  live lit_houses = houses.size * light.credited.size / light.beams.size

  // The sky is very tall, and is cropped to whatever room the panel has to spare.
  <svg
    class="village"
    viewBox="0 -370 360 500"
    preserveAspectRatio="xMidYMax slice"
    aria-hidden="true"
  >
    <linearGradient id="sky" x2="0" y2="1">
      <stop class="zenith" offset="0.35"/>
      <stop class="horizon" offset="0.94"/>
    </linearGradient>
    <rect y="-370" width="360" height="500" fill="url(#sky)"/>
    <path
      class="clouds"
      d="M96 22h44m-30-9h18M230-34h62m-44-11h24M44-104h70m-46-12h28M200-200h84m-60-12h34"
    />
    <g transform={moved_to(sun_in_sky(sun))}>
      <circle r="34" fill="url(#glow)"/>
      <circle class="sun" r="10"/>
    </g>
    <path class="hills" d="M0 88q40-16 90-4t100-6 90 4 80 2v46H0z"/>
    <path class="wire" d="M46 62q28 26 61 18m0 0q19 4 38-10q19 14 38 7q19 6 38-4q36 20 69-5"/>
    <Mast is_lit={light.credited.size > 0}/>
    for i, house in houses key i { <Cottage house={house} is_lit={i < @lit_houses}/> }
    <BigWheel is_turning={light.is_complete()}/>
    <rect class="street" y="116" width="360" height="14"/>
  </svg>
}

view Mast(is_lit: Bool) {
  <g class.lit={is_lit}>
    <path class="stone" d="M34 116l6-64h12l6 64z"/>
    <path class="stripes" d="M38.5 68h15l1.1 12H37.4zM36.3 92h19.4l1.1 12H35.2zM36 40l10-9 10 9z"/>
    if is_lit { <circle cx="46" cy="46" r="30" fill="url(#glow)"/> }
    <rect class="lamp" x="38" y="40" width="16" height="12" rx="2"/>
  </g>
}

view Cottage(house: House, is_lit: Bool) {
  <g class="cottage" class.lit={is_lit} transform="translate({house.x} {116 - house.height})">
    <rect class="wall" width="30" height={house.height} fill={house.paint}/>
    <path class="roof" d="M-3 0L15-13 33 0z"/>
    <rect class="door" x="12" y={house.height - 10} width="6" height="10"/>
    for x in [4, 18] {
      <rect class="lamp" x={x} y="4" width="8" height="8" rx="1"/>
    }
  </g>
}

view BigWheel(is_turning: Bool) {
  <g class="fair" class.lit={is_turning} transform="translate(290 68)">
    <path class="legs" d="M-18 48L0 0l18 48"/>
    <g class="wheel">
      <circle class="spokes" r="36"/>
      for spoke in 0..10 {
        <g transform="rotate({36 * spoke})">
          <path class="spokes" d="M0 0v-36"/>
          <circle class="lamp" cy="-36" r="4.5"/>
        </g>
      }
    </g>
    <circle class="roof" r="4"/>
  </g>
}
