import icons { Icon }
import site
import widgets/dialog
import widgets/toasts
import ./rules/game { Game }
import ./rules/links
import ./state/copying { BrowserCopier, Copier }
import ./state/notices
import ./state/playback
import ./state/save
import ./state/session
import ./state/sound
import ./views/aiming { Aiming }
import ./views/beginning { Arrival }
import ./views/billiards { Billiards }
import ./views/caption { Caption }
import ./views/crocodile { Crocodile }
import ./views/help { Help }
import ./views/notice_toasts { NoticeToasts }
import ./views/reckoning { Reckoning }
import ./views/rehearsals { RehearsalRecord }
import ./views/shelf { Shelf }
import ./views/slip { Slip }
import ./views/speech { Speech }
import ./views/tally { Tally }

// The page finds its files beside itself, so one build works in any folder of a site.
const config = site.Config { base: "./" }

with Copier = BrowserCopier {}

// No control, even one that's added later, replaces an evening that's under way without a yes.
claim before session.replace_evening(_, replaced) {
  not replaced.is_under_way() or dialog.confirm returned true
}

// Only a yes that began nothing is told so.
claim before notices.tell_of_dropped_yes(number) {
  dialog.confirm returned true and session.replace_evening(number, _) returned false
}

// A new evening is the one that was typed, or the one that a link names. A link never begins the
// player's own again, so however often it's opened, it gives back no rehearsal or shot.
claim before session.replace_evening(number, replaced) {
  reckoning.typed_evening returned some(number)
    or (links.evening_named returned some(number) and number != replaced.evening)
}

claim never uses Game.new except [session.replace_evening]

// Nothing goes around the session's moves to change the saved game.
claim never uses save.change except [session.make]

// The page is silent while the sound is off, since `play` asks first and nothing can go around it.
claim never uses sound.knock except [sound.play]

view Page() {
  <main class="page dark">
    <header>
      <h1>"Tell the Crocodile " <em>"First"</em></h1>
      <div class="tools">
        <Help/>
        <button class="ghost small" disabled={playback.is_in_suspense} on.click={reckoning.open()}>
          <Icon name={icons.moon}/>
          "Evening {session.evening}"
        </button>
        <button class="ghost small" on.click={sound.toggle()}>
          <Icon name={if sound.is_on { icons.volume_2 } else { icons.volume_x }}/>
          if sound.is_on { "Sound on" } else { "Sound off" }
        </button>
      </div>
      <Tally/>
    </header>
    <div class="scene">
      <Crocodile/>
      <div id="on-show" class="on-show"><Billiards/><Caption/></div>
      <Aiming/>
      <Shelf/>
    </div>
    <div class="dealings"><Speech/><Slip/><RehearsalRecord/></div>
    <Reckoning/>
    <NoticeToasts/>
    <Arrival/>
    <toasts.ToastList/>
    <dialog.ConfirmDialog/>
  </main>
}
