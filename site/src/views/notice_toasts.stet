// The toasts that stay until the player dismisses them or makes a move.
import widgets/toasts
import ../state/notices
import ../state/session

pub view NoticeToasts() {
  task tell_of_lost_save {
    run while notices.is_save_lost

    await show_until_dismissed("The saved evening couldn’t be read, so a new one has begun.")
    session.play_on()
  }

  task tell_of_dropped_yes {
    restart on notices.dropped_yes?.evening

    number = notices.dropped_yes?.evening else return
    again = if number == session.evening { " again" } else { "" }
    news = "Your evening was kept because it changed in another tab, "
      + "so evening {number} wasn’t begun{again}."
    await show_until_dismissed(news)
    notices.end_dropped_yes()
  }
}

fn show_until_dismissed(news: Str) {
  _ = await toasts.show_with_button(news, "Play on", kind: :warning, duration: 0s)
}
