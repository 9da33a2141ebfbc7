// A memory, drawn as a constellation: the five notes in a ring, and an arrow for each step heard.
import math { tau }
import ./memory { Memory }
import ./tune { Note, Step }

const ring_radius = 100.0

// Arrows stop this far from the middle of a note.
const clearance = 25.0

data Point { x: F64, y: F64 }

fn place(note: Note, radius: F64 = ring_radius) -> Point {
  angle = tau * F64(Int(note) - 2) / 5.0
  Point { x: radius * angle.sin(), y: -radius * angle.cos() }
}

fn Point.toward(self, target: Point, distance: F64) -> Point {
  (dx, dy) = (target.x - @x, target.y - @y)
  share = distance / (dx * dx + dy * dy).sqrt()
  Point { x: @x + dx * share, y: @y + dy * share }
}

fn Point.spelled(self) -> Text { "{@x.to_fixed(1)} {@y.to_fixed(1)}" }

// Each arrow bows to one side, so that a step and its reverse don't lie on top of each other.
view Bow(from: Point, to: Point) {
  bend = Point {
    x: (from.x + to.x) / 2.0 + (to.y - from.y) * 0.14,
    y: (from.y + to.y) / 2.0 - (to.x - from.x) * 0.14,
  }

  tip = to.toward(bend, clearance + 6.0)
  degrees = (to.y - bend.y).atan2(to.x - bend.x) * 360.0 / tau

  <path d="M{from.toward(bend, clearance).spelled()}Q{bend.spelled()} {tip.spelled()}"/>
  <path class="tip" d="M-3 -6L8 0L-3 6Z" transform="translate({tip.spelled()}) rotate({degrees})"/>
}

pub view Chart(memory: Memory) {
  <svg class="chart" viewBox="-150 -148 300 276" aria-hidden="true">
    for from in Note.all {
      for to in Note.all {
        if memory.has_heard(Step { from, to }) { <Arrow memory={memory} step={Step { from, to }}/> }
      }
    }
    for note in Note.all {
      <g class="note-{note.name}" transform="translate({place(note).spelled()})">
        <circle class="note" r="21"/>
        <text y="5">{note.name}</text>
      </g>
    }
  </svg>
}

view Arrow(memory: Memory, step: Step) {
  <g
    id="step-{step.from.name}-to-{step.to.name}"
    class="arrow note-{step.from.name}"
    class.expected={memory.expects(step)}
    stroke-width={1.0 + F64(memory.strength(step)) / 22.0}
  >
    if step.from == step.to {
      middle = place(step.from, radius: ring_radius + 27.0)
      <circle cx={middle.x} cy={middle.y} r="14"/>
    } else {
      <Bow from={place(step.from)} to={place(step.to)}/>
    }
  </g>
}
