// The line under the table, which says which shot is on show.
import ../rules/wording { shot_text }
import ../state/playback

live title: Text = match playback.showing {
  :cue => "Lining up"
  :rehearsal(index) => "Rehearsal {index + 1}"
  :real => "Your real shot"
  :his => "His shot"
}

pub view Caption() {
  <p class="caption" role="status">
    <b>{@title}</b>
    if playback.shot is some(shot) { ": {shot_text(shot)}" }
  </p>
}
