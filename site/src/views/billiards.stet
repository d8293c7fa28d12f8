// The billiard table, and whatever is on it.
import ../rules/events { Ball }
import ../rules/layout { ball_radius, table_length, table_width }
import ../rules/vector { Vector }
import ../state/session
import ./furniture { Furniture, rail }

const full_length = table_length + 2.0 * rail
const full_width = table_width + 2.0 * rail

pub view Billiards() {
  <svg
    id="billiards"
    viewBox="{-rail} {-rail} {full_length} {full_width}"
    role="img"
    aria-label="The billiard table"
  >
    <defs>
      <radialGradient id="shine" cx="0.35" cy="0.28" r="0.8">
        <stop offset="0" stop-color="#fff" stop-opacity="0.75"/>
        <stop offset="0.35" stop-color="#fff" stop-opacity="0"/>
        <stop offset="1" stop-color="#000" stop-opacity="0.4"/>
      </radialGradient>
    </defs>
    <Furniture/>
    for ball in Ball.all {
      <BilliardBall ball={ball} at={session.layout.spot(ball)}/>
    }
  </svg>
}

// A colored ball carries its initial, for anyone who can't tell red from green.
view BilliardBall(ball: Ball, at: Vector) {
  <g class="ball {ball.name}" transform="translate({at.x.round_to(1)} {at.y.round_to(1)})">
    <circle class="shadow" cx="2" cy="4" r={ball_radius}/>
    <circle class="paint" r={ball_radius}/>
    <circle r={ball_radius} fill="url(#shine)"/>
    if ball != :white {
      <text y="5.5">{ball.initial()}</text>
    }
  </g>
}
