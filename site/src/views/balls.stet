import ../rules/events { Ball }
import ../rules/layout { ball_radius, nearest_pocket }
import ../rules/replay { Body }
import ../state/playback
import ../state/session

pub view Balls() {
  live frame = playback.replay?.frame_at(playback.progress)

  <defs>
    <radialGradient id="shine" cx="0.35" cy="0.28" r="0.8">
      <stop offset="0" stop-color="#fff" stop-opacity="0.75"/>
      <stop offset="0.35" stop-color="#fff" stop-opacity="0"/>
      <stop offset="1" stop-color="#000" stop-opacity="0.4"/>
    </radialGradient>
  </defs>
  for ball in Ball.all {
    <BilliardBall
      ball={ball}
      body={@frame?.body(ball) else Body { position: session.layout.spot(ball) }}
    />
  }
}

// A colored ball carries its initial, for anyone who can't tell red from green.
view BilliardBall(ball: Ball, body: Body) {
  live at = if body.is_pocketed { nearest_pocket(body.position) } else { body.position }

  <g
    class="ball {ball.name}"
    class.pocketed={body.is_pocketed}
    transform="translate({@at.x.round_to(1)} {@at.y.round_to(1)})"
  >
    <circle class="shadow" cx="2" cy="4" r={ball_radius}/>
    <circle class="paint" r={ball_radius}/>
    <circle r={ball_radius} fill="url(#shine)"/>
    if ball != :white {
      <text y="5.5">{ball.initial()}</text>
    }
  </g>
}
