// The night sky and the earth, which are only there to be looked at.
import random

data Speck { x: Int, y: Int, size: F64 }

const stars = scatter(seed: 3, count: 70, height: 110)
const pebbles = scatter(seed: 8, count: 60, height: 640)
const grass = grass_path()

fn scatter(seed: Int = 0, count: Size = 0, height: Int = 1) -> List<Speck> {
  var rng = random.new(seed)
  List.filled_by(count, _ => Speck {
    x: rng.below(1600),
    y: rng.below(height),
    size: 0.5 + rng.float(),
  })
}

fn grass_path() -> Text {
  var rng = random.new(5), path = ""
  for x in 0..1600 by 7 {
    lean = rng.between(-9, 9)
    height = rng.between(12, 30)
    path.add(
      "M{x} 152q1 -{height / 2} {lean} -{height}q{3 - lean / 2} {height / 2} {6 - lean} {height}Z"
    )
  }

  path
}

// The moon waxes each night, and is full on the fifth.
pub view Sky(night_number: Int) {
  live shadow_x = 16 * min(night_number, 5) - if night_number < 5 { 4 } else { 0 }

  <svg class="sky" viewBox="0 0 1600 160" preserveAspectRatio="xMidYMax slice" aria-hidden="true">
    for i, star in stars key i {
      <circle class="star" cx={star.x} cy={star.y} r={star.size} style.--place={i}/>
    }
    <path fill="#1d2347" d="M0 122Q180 84 400 118T820 112T1230 104T1600 116V160H0Z"/>
    <mask id="phase">
      <circle r="28" fill="#fff"/>
      <circle r="29" cx={-@shadow_x * 3 / 4} cy="-3" fill="#000"/>
    </mask>
    <g class="moon">
      <circle r="28" fill="#fff3cf" opacity="0.08"/>
      <circle r="38" fill="#fff3cf" opacity="0.05"/>
      <g mask="url(#phase)">
        <circle r="28" fill="#fff3cf"/>
        <circle class="crater" cx="-9" cy="-8" r="7"/>
        <circle class="crater" cx="15" cy="5" r="4"/>
        <circle class="crater" cx="1" cy="15" r="2.5"/>
      </g>
    </g>
    <path fill="#24422f" d={grass}/>
    for x in [720, 1130, 1330] { <Toadstools x={x}/> }
    <path fill="#24422f" d="M0 146H1600V160H0Z"/>
    <path
      class="topsoil"
      d="M0 155Q100 149 200 155T400 155T600 155T800 155T1000 155T1200 155T1400 155T1600 155V162H0Z"
    />
  </svg>
}

view Toadstools(x: Int) {
  <g transform="translate({x} 146)">
    <path fill="#aaa2b5" d="M-3 0l1-24h5l1 24ZM15 0l1-16h3l1 16Z"/>
    <path fill="#a85562" d="M-15-23q3-15 16-15t15 15ZM9-16q2-9 9-9t9 9Z"/>
  </g>
}

// The burrow's glow sinks as its youngsters fall asleep.
pub view Earth(sleepers: Int) {
  <svg class="earth" viewBox="0 0 1600 650" preserveAspectRatio="none" aria-hidden="true">
    <radialGradient id="glow" cy="0.42" r="0.62">
      <stop offset="0" stop-color="#74482c"/>
      <stop offset="0.65" stop-color="#523222"/>
      <stop offset="1" stop-color="#38221c"/>
    </radialGradient>
    for i, pebble in pebbles key i {
      <ellipse
        fill="#2f2122"
        cx={pebble.x}
        cy={pebble.y}
        rx={pebble.size * 11.0}
        ry={pebble.size * 7.0}
      />
    }
    <path class="wall" d={chamber}/>
    <path class="glow" fill="url(#glow)" d={chamber} style.opacity={1.0 - F64(sleepers) * 0.13}/>
    <path class="root thick" d="M150 -5Q175 50 130 95T75 220M1440 -5Q1415 45 1470 90T1535 230"/>
    <path
      class="root"
      d="M158 45Q215 55 228 110M112 115Q150 150 138 195M1434 45Q1380 60 1372 118M1495 115Q1455 150 1468 200M420 -5q-14 30 4 62M1170 -5q16 28-2 58M770 -5q8 18-4 36"
    />
  </svg>
}

const chamber = "M800 26C1120 20 1420 40 1520 170C1590 270 1595 480 1530 560C1450 650 1100 622 800 626C500 622 150 650 70 560C5 480 10 270 80 170C180 40 480 20 800 26Z"
