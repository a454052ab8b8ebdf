// The levels, from sunrise on the right of the field to sunset on the left.
import ./aim { Aim, Bearing, Power }
import ./compass { at }
import ./level { Level, Post, lets_each_beam_in }
import ./plant { hedge, shed, tank, tower }

fn shots(aims: [(Bearing, Power)]) -> List<Aim> {
  aims.map(((bearing, power)) => Aim { bearing, power })
}

// The build works these out. What's saved goes by a level's name, so no two may share one.
const all_let_each_beam_in = levels.all(level => lets_each_beam_in(level.plant()))
const all_have_their_own_name = Set.of(levels.map(level => level.name)).size == levels.size
claim all_let_each_beam_in and all_have_their_own_name

pub const levels: List<Level> = [
  Level {
    name: "First Light",
    hour: "6:00",
    story: "The motors have failed, and the keeper has only a rubber ball. Knock the mirror round until its beam lands on the tower.",
    par: 2,
    sun: 18,
    posts: [Post { x: 320, y: 380, start: 7, charted: 9 }],
    props: [tower(320, 140), shed(570, 140), tank(110, 150), hedge(590, 590, 130, 26)],
    tee: at(240, 570),
    record: shots([(20, 55)]),
  },
  Level {
    name: "Two to Turn",
    hour: "7:30",
    story: "Every beam has to be on the tower at once. Watch the rebound, which can mend one mirror or spoil the other.",
    par: 3,
    sun: 17,
    posts: [
      Post { x: 176, y: 414, start: 12, charted: 10 },
      Post { x: 445, y: 549, start: 11, charted: 8 },
    ],
    props: [tower(360, 230), shed(130, 130), tank(590, 130)],
    tee: at(270, 600),
    record: shots([(178, 70), (590, 90)]),
  },
  Level {
    name: "Behind the Hedge",
    hour: "9:00",
    story: "There's no straight shot from here. Bank the ball off the fence.",
    par: 3,
    sun: 15,
    posts: [
      Post { x: 143, y: 383, start: 6, charted: 8 },
      Post { x: 538, y: 261, start: 7, charted: 5 },
    ],
    props: [tower(200, 170), hedge(360, 510, 420, 26), tank(360, 400)],
    tee: at(360, 610),
    record: shots([(446, 100), (38, 95)]),
  },
  Level {
    name: "Pass It On",
    hour: "10:30",
    story: "The shed hides the tower from the sunlit mirror. Hand the beam on to the other one.",
    par: 3,
    sun: 14,
    posts: [
      Post { x: 158, y: 360, start: 7, charted: 9 },
      Post { x: 470, y: 180, start: 5, charted: 8, sunlit: false },
    ],
    props: [tower(470, 550), shed(311, 453), tank(100, 130), hedge(620, 360, 26, 170)],
    tee: at(350, 300),
    record: shots([(68, 70), (550, 70)]),
  },
  Level {
    name: "High Noon",
    hour: "12:00",
    story: "One of the four is right already. Try to leave it that way.",
    par: 4,
    sun: 12,
    posts: [
      Post { x: 152, y: 240, start: 8, charted: 10 },
      Post { x: 568, y: 240, start: 5, charted: 2 },
      Post { x: 240, y: 568, start: 7, charted: 7 },
      Post { x: 480, y: 568, start: 3, charted: 5 },
    ],
    props: [tower(360, 360), tank(360, 110)],
    tee: at(360, 490),
    record: shots([(122, 95), (412, 65), (578, 75)]),
  },
  Level {
    name: "Siesta",
    hour: "13:30",
    story: "One beam can go straight home. The other has to take the long way round the tank.",
    par: 4,
    sun: 11,
    posts: [
      Post { x: 117, y: 511, start: 4, charted: 6 },
      Post { x: 213, y: 154, start: 7, charted: 4, sunlit: false },
      Post { x: 498, y: 520, start: 9, charted: 6 },
    ],
    props: [tower(570, 250), tank(332, 387), shed(310, 610)],
    tee: at(610, 410),
    record: shots([(492, 65), (588, 95)]),
  },
  Level {
    name: "Three Cushions",
    hour: "15:00",
    story: "There's one beam, and it needs all three mirrors.",
    par: 4,
    sun: 9,
    posts: [
      Post { x: 468, y: 587, start: 5, charted: 2 },
      Post { x: 188, y: 512, start: 7, charted: 10, sunlit: false },
      Post { x: 260, y: 242, start: 11, charted: 3, sunlit: false },
    ],
    props: [
      tower(530, 170), tank(504, 342), tank(370, 330), hedge(300, 80, 170, 26), shed(620, 460),
    ],
    tee: at(400, 440),
    record: shots([(642, 100), (536, 95), (336, 60)]),
  },
  Level {
    name: "Long Shadows",
    hour: "16:30",
    story: "Two beams, two relays, and a yard full of clutter.",
    par: 6,
    sun: 8,
    posts: [
      Post { x: 170, y: 200, start: 1, charted: 10 },
      Post { x: 170, y: 530, start: 6, charted: 9, sunlit: false },
      Post { x: 573, y: 107, start: 10, charted: 12 },
      Post { x: 365, y: 227, start: 4, charted: 1, sunlit: false },
    ],
    props: [tower(540, 530), shed(565, 333), tank(345, 385)],
    tee: at(350, 620),
    record: shots([(38, 85), (460, 100), (8, 80)]),
  },
  Level {
    name: "Last Light",
    hour: "18:00",
    story: "The fair opens at dusk, and it needs every beam that you have.",
    par: 7,
    sun: 6,
    posts: [
      Post { x: 290, y: 107, start: 11, charted: 8 },
      Post { x: 537, y: 195, start: 1, charted: 11 },
      Post { x: 515, y: 497, start: 11, charted: 2 },
      Post { x: 160, y: 590, start: 5, charted: 3 },
      Post { x: 160, y: 280, start: 1, charted: 3, sunlit: false },
    ],
    props: [tower(390, 280), tank(284, 412)],
    tee: at(370, 630),
    record: shots([(66, 100), (538, 95), (224, 40), (342, 70)]),
  },
]
