// His chalk on the cloth: a numbered line along the direction of each rehearsal.
import ../rules/game { most_rehearsals }
import ../rules/layout { table_length, table_width }
import ../rules/shot { Shot }
import ../rules/vector { Vector }
import ../state/session

const longest_line = 320.0

// The numbers are staggered, since two lines may be as good as one.
const stagger = 24.0

pub view ChalkLines() {
  for index, shot in session.game.rehearsals key index {
    <ChalkLine number={index + 1} shot={shot}/>
  }
}

view ChalkLine(number: Int, shot: Shot) {
  live white = session.layout.white
  live heading = Vector.toward(shot.degrees())
  live length = min(
    longest_line,
    min(room(@white.x, @heading.x, table_length), room(@white.y, @heading.y, table_width)),
  )
  live label = @white + @heading * (@length + stagger * F64(number + 1 - most_rehearsals))

  <g class="chalk">
    <polyline points="{@white.svg_point()} {(@white + @heading * @length).svg_point()}"/>
    <text x={@label.x} y={@label.y} dy="8">{number}</text>
  </g>
}

// How far a line can run before it meets one of two facing cushions that are `span` apart.
fn room(position: F64, slope: F64, span: F64) -> F64 {
  (if slope > 0.0 { span - position } else { position }) / slope.abs()
}
