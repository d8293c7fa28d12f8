// The crocodile's speech bubble.
import ../rules/banter { remark }
import ../rules/dares { Dare, dare_for }
import ../rules/wording { clause_text, teeth_text }
import ../state/aim
import ../state/playback
import ../state/session
import ./sentence { Sentence }

live dare = if session.game.has_room() and not session.game.is_over() {
  dare_for(session.game.clauses, session.samples, session.paid_shots)
} else {
  none
}

// The next dare appears beside the same button, so the second half of a double click is ignored.
fn take_dare(offered: Dare, click: PointerEvent) {
  if click.click_count <= 1 { session.add_clause(offered.clause) }
}

pub view Speech() {
  <section class="speech" aria-label="The crocodile says">
    <p class="remark" role="status">
      if playback.is_in_suspense {
        "Hush. I’m counting…"
      } else if aim.is_practicing {
        "Practice all you like. My verdict stands, and I’m not paying for these."
      } else if playback.showing == :his {
        "Now here is one of mine. Watch closely, and see how it’s done."
      } else {
        {remark(session.game, session.times_true)}
      }
    </p>
    if @dare is some(dare) {
      <div class="dare">
        <p>
          "Say “"
          <Sentence text={clause_text(dare.clause)}/>
          "” and I’ll make it "
          <strong>{teeth_text(dare.price)}</strong> "."
        </p>
        <button class="small" on.click={take_dare(dare, event)}>"Say it"</button>
      </div>
    }
  </section>
}
