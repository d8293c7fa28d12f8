// The billiard table, and whatever is on it.
import widgets/shortcuts
import ../rules/layout { table_length, table_width }
import ../rules/vector { Vector }
import ../state/aim
import ../state/playback
import ../state/session
import ./aiming { heard_keys, move_cue, point_cue }
import ./balls { Balls }
import ./chalk_lines { ChalkLines }
import ./cue { Bearings, Cue, Guide }
import ./furniture { Furniture, rail }
import ./sample_trails { SampleTrails }
import ./trails { EventNumbers, Trails }

const full_length = table_length + 2.0 * rail
const full_width = table_width + 2.0 * rail

live is_lining_up = playback.showing == :cue

// The spectacles and the compass are no help until the handshake.
live is_helped = session.game.stage != :bargaining

// The event gives pixels on the screen, and the table may be drawn at any size.
fn table_point(event: PointerEvent) -> Vector {
  scale = full_length / event.width
  Vector { x: event.x * scale - rail, y: event.y * scale - rail }
}

pub view Billiards() {
  var held_pointer: Int? = none
  var listener = shortcuts.Listener()

  task keep_in_sight {
    run while playback.is_playing
    restart on playback.showing

    Window.scroll_into_view("on-show")
  }

  fn grab(event: PointerEvent) {
    if not aim.has_cue or event.button != 0 { return }
    @held_pointer = event.id
    point_cue(table_point(event))
  }

  <svg
    id="billiards"
    class.aiming={aim.has_cue}
    viewBox="{-rail} {-rail} {full_length} {full_width}"
    role={if aim.has_cue { "application" } else { "img" }}
    aria-label="The billiard table"
    tabindex={if aim.has_cue { 0 } else { -1 }}
    on.pointerdown={grab(event)}
    on.pointermove={if @held_pointer == event.id { point_cue(table_point(event)) }}
    on.pointerup={@held_pointer = none}
    on.pointercancel={@held_pointer = none}
    on.keydown={
      if aim.has_cue and @listener.press(event, heard_keys) is some(move) { move_cue(move) }
    }
  >
    <Furniture/>
    if session.game.stage == :bargaining {
      // They're hidden and not removed, so that they needn't be drawn again after a rehearsal.
      <g class.wiped={not @is_lining_up}><SampleTrails/></g>
    }
    if session.game.stage != :judged { <g><ChalkLines/></g> }
    if playback.replay is some(replay) {
      <g class="trails"><Trails replay={replay} progress={playback.progress}/></g>
      <EventNumbers beats={replay.beats[..playback.seen]}/>
    }
    if @is_lining_up {
      if @is_helped and session.game.has(:compass) { <Bearings/> }
      <Guide events_shown={if @is_helped and session.game.has(:spectacles) { 3 } else { 1 }}/>
    }
    <Balls/>
    if @is_lining_up { <Cue/> }
  </svg>
}
