// The line under the table, which says which shot is on show.
import ../rules/wording { shot_text }
import ../state/aim
import ../state/playback

live title: Text = match playback.showing {
  :cue => if aim.is_practicing { "Lining up a practice shot" } else { "Lining up" }
  :rehearsal(index) => "Rehearsal {index + 1}"
  :real => "Your real shot"
  :his => "His shot"
  :practice(_) => "Practice shot"
}

pub view Caption() {
  <p class="caption" role="status">
    <b>{@title}</b>
    if playback.shot is some(shot) { ": {shot_text(shot)}" }
  </p>
}
