// Beginning another evening, by "Start afresh" or by a link. Both ask the same question first.
import widgets/dialog
import widgets/toasts
import ../rules/game { Evening, Game }
import ../rules/links { evening_named }
import ../rules/wording { teeth_text }
import ../state/address
import ../state/notices
import ../state/session

// Asks first if the player's own evening is under way. Returns false if they say no.
pub fn begin(number: Evening, own: Game) -> ignorable Bool {
  is_asked = own.is_under_way()
  if is_asked and not await agrees_to_lose(own, number) { return false }

  is_replaced = session.replace_evening(number, own)
  if is_asked and not is_replaced { notices.tell_of_dropped_yes(number) }
  true
}

fn agrees_to_lose(game: Game, next: Evening) -> Bool {
  things = game.returned.size.with_noun("belonging", "belongings")
  await dialog.confirm(
    "Lose evening {game.evening}?",
    detail: "You would lose its {teeth_text(game.teeth)} and {things}, and begin evening {next}.",
    accept: "Lose it",
    decline: "Keep it",
    is_destructive: true,
  )
}

// Until this is true, a link may be about to replace the saved evening without a question.
pub var has_arrived = false

// Follows the link in the page's address, if there is one, as the page opens.
pub view Arrival() {
  task follow_link {
    @has_arrived = true
    number = address.linked_number else return
    own = copy session.game
    match evening_named(number) {
      some(evening) => if evening != own.evening {
        await notices.without_hiding_lost_save(() => await begin(evening, own))
      }
      none => toasts.show("That link names no evening.", kind: :warning, duration: 0s)
    }

    address.forget_link()
  }
}
