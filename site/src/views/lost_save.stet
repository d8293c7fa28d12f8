// Tells the player that their save couldn't be read, until they dismiss that or make a move.
import widgets/toasts
import ../state/session

const news = "The saved evening couldn’t be read, so a new one has begun."

pub view LostSave() {
  task tell {
    run while session.is_save_lost

    _ = await toasts.show_with_button(news, "Play on", kind: :warning, duration: 0s)
    session.accept_lost_save()
  }

  <toasts.ToastList/>
}
