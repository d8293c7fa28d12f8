// The crocodile, who lies along the top of the table. He has a scale for each of his sample shots,
// which is lit if the claim came true in that one.
import math { pi }
import ../rules/clauses { all_hold }
import ../rules/samples { sample_count }
import ../rules/vector { Vector }
import ../state/playback
import ../state/session
import ./head { Head, Mood }
import ./riverbank { Riverbank }

const scale_rows = 8
const scale_columns = sample_count / scale_rows

live mood: Mood = match session.game.round()?.verdict {
  none => if session.game.stage == :bargaining and not playback.is_first_roll {
    :sly
  } else {
    :watchful
  }
  some(_) if playback.is_in_suspense => :watchful
  some(:upheld) => :tearful
  some(:broken(_)) => :gloating
}

// A point on his side. `along` runs from 0 at the tip of his tail to 1 at his neck, and `down` from
// 0 at his back to 1 at his belly.
fn on_side(along: F64, down: F64) -> Vector {
  belly = 160.0 - 95.0 * (1.0 - along).powi(9)
  Vector { x: 22.0 + 622.0 * along, y: belly - girth(along) * (1.0 - down) }
}

fn girth(along: F64) -> F64 { 104.0 * (0.68 * pi * along).sin() }

// The outline of all that's below this line on his side.
fn band(down: F64) -> Text {
  upper = List.filled_by(61, step => on_side(F64(step) / 60.0, down))
  lower = List.filled_by(61, step => on_side(F64(step) / 60.0, 1.0))
  (upper + lower.reversed()).map(at => at.svg_point()).join(" ")
}

pub view Crocodile() {
  <svg
    viewBox="0 0 884 160"
    role="img"
    aria-label="A {@mood.name} crocodile, with {session.times_true} of his scales lit"
  >
    <Riverbank/>
    for i in 1..27 { <Spike along={F64(i) / 27.0}/> }
    <polygon class="hide" points={band(0.0)}/>
    <polygon class="belly" points={band(0.86)}/>
    <g key="{session.evening} {session.table_number}">
      for i, sample in session.samples key i {
        <Scale index={i} is_lit={all_hold(session.game.clauses, sample.events)}/>
      }
    </g>
    <Leg x={285.0}/>
    <Leg x={560.0}/>
    <Head mood={@mood}/>
  </svg>
}

view Spike(along: F64) {
  live tip = on_side(along - 0.006, 0.0) - Vector { y: 9.0 + girth(along) / 14.0 }
  live corners = [on_side(along - 0.02, 0.05), @tip, on_side(along + 0.02, 0.05)]

  <polygon class="spike" points={@corners.map(at => at.svg_point()).join(" ")}/>
}

view Scale(index: Int, is_lit: Bool) {
  live column = index / scale_rows
  live along = 0.955 - 0.8 * F64(@column) / F64(scale_columns)
  live corner = on_side(@along, 0.06 + 0.09 * F64(index % scale_rows))

  <rect
    class="scale"
    class.lit={is_lit}
    x={@corner.x}
    y={@corner.y}
    width="7.6"
    height={girth(@along) * 0.068}
    rx="2.6"
    style.animation-delay="{@column * 40}ms"
  />
}

view Leg(x: F64) {
  <g transform="translate({x} 143)">
    <path class="claws" d="M8 32 l5 11 l5 -11 M21 32 l6 11 l4 -12 M33 30 l9 9 l1 -13"/>
    <path
      class="hide"
      d="M-22 2 C-24 20 -8 24 2 24 C2 36 16 38 19 30 Q28 39 32 28 C52 36 46 12 20 1"
    />
  </g>
}
