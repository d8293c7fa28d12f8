// Takes the player to the evening that a link names, as the page opens.
import widgets/toasts
import ../rules/game { Evening }
import ../rules/links { evening_named }
import ../state/address
import ../state/notices
import ../state/session
import ./reckoning

pub view Arrival() {
  task follow_link {
    number = address.linked_number else return
    match evening_named(number) {
      some(evening) => await go_to(evening)
      none => toasts.show("That link names no evening.", kind: :warning, duration: 0s)
    }

    address.forget_link()
  }
}

fn go_to(evening: Evening) {
  own = copy session.game
  if evening == own.evening { return }
  await notices.without_hiding_lost_save(() => await reckoning.begin(evening, own))
}
