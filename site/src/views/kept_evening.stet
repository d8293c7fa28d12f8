// Tells the player why their yes began nothing, until they dismiss that or make a move.
import widgets/toasts
import ../state/session

pub view KeptEvening() {
  task tell {
    restart on session.not_begun

    number = session.not_begun else return
    again = if number == session.evening { " again" } else { "" }
    news = "Your evening was kept because it changed in another tab, "
      + "so evening {number} wasn’t begun{again}."
    _ = await toasts.show_with_button(news, "Play on", kind: :warning, duration: 0s)
    session.forget_not_begun()
  }
}
