// The controls that put a clause together.
import icons { Icon }
import ../rules/clauses { Clause, Feat, feats_of }
import ../rules/events { Ball }
import ../rules/offers { offer }
import ../rules/wording { clause_text, deed_text, teeth_text }
import ../state/session
import ./rehearsal_marks { RehearsalMarks }
import ./sentence { Sentence }

table Timing    | label: Str {
  happens       | "happens"
  never_happens | "never happens"
  precedes      | "before…"
}

var feat = Feat { ball: :red, deed: :cushions(2) }
var timing = Timing.happens
var later_feat = Feat { ball: :blue, deed: :touches_any }

live draft: Clause = match @timing {
  :happens => :happens(@feat)
  :never_happens => :never_happens(@feat)
  :precedes => :precedes(@feat, @later_feat)
}

pub view Composer() {
  <div class="controls composer">
    <FeatPicker feat={edit @feat} ball_label="Ball" deed_label="What it does"/>
    <div class="segmented" role="group" aria-label="When">
      for choice in Timing.all {
        <button aria-pressed={@timing == choice} on.click={@timing = choice}>{choice.label}</button>
      }
    </div>
    if @timing == :precedes {
      <FeatPicker feat={edit @later_feat} ball_label="Later ball" deed_label="What it does later"/>
    }
    <Draft/>
  </div>
}

view Draft() {
  live is_said = session.game.clauses.has(@draft)
  live raised = offer(session.game.clauses + [@draft], session.samples, session.paid_shots)

  <div class="draft">
    <p>
      <Sentence text={clause_text(@draft)}/>
      <small>
        if @is_said {
          "This is in your claim."
        } else if @raised == session.offer {
          "Wouldn’t raise his offer."
        } else {
          "Would raise his offer to {teeth_text(@raised)}."
        }
        if @timing == :precedes { " The second thing needn’t happen at all." }
      </small>
    </p>
    <button disabled={@is_said} on.click={session.add_clause(@draft)}>
      <Icon name={icons.plus}/>"Add"
    </button>
    <RehearsalMarks clause={@draft}/>
  </div>
}

view FeatPicker(edit feat: Feat, ball_label: Str, deed_label: Str) {
  fn choose_ball(ball: Ball) {
    // A ball can't touch itself, so "red touches blue" turns into "blue touches red".
    if @feat.deed == :touches(ball) { @feat.deed = :touches(@feat.ball) }
    @feat.ball = ball
  }

  fn choose_deed(text: Str) {
    @feat = feats_of(@feat.ball).first_where(choice => deed_text(choice) == text) else return
  }

  <div class="picker">
    for ball in Ball.all {
      <button
        class="plain swatch {ball.name}"
        aria-label="{ball_label}: {ball.name}"
        aria-pressed={@feat.ball == ball}
        on.click={choose_ball(ball)}
      >
        {ball.initial()}
      </button>
    }
    <select aria-label={deed_label} value={deed_text(@feat)} on.change={choose_deed(value)}>
      for text in feats_of(@feat.ball).map(deed_text) { <option value={text}>{text}</option> }
    </select>
  </div>
}
