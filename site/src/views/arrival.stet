// Takes the player to the evening that a link names, as the page opens.
import widgets/toasts
import ../rules/links { evening_named }
import ../state/address
import ../state/session
import ./reckoning

pub view Arrival() {
  task follow_link {
    number = address.linked_number else return
    own = copy session.game
    match evening_named(number) {
      some(evening) => if evening != own.evening { await reckoning.begin(evening, own) }
      none => toasts.show("That link names no evening.", kind: :warning, duration: 0s)
    }

    address.forget_link()
  }
}
