// A slip of the hand makes no move that the player didn't choose.
import json
import test_tabs { wait }
import ./helpers { open_saved }
import ./rules/clauses { Clause, Feat }
import ./rules/played { after_winning, red_drops }
import ./rules/shot { Shot }

with test_tabs

test "a double click on any button that makes a move does just what one click does" {
  set_time_limit(120s)
  fresh = after_winning(1)
  var said = copy fresh
  said.add_clause(red_drops)
  said.add_clause(Clause.happens(Feat { ball: :blue, deed: :drops }))
  var shaken = copy said
  shaken.shake()
  var judged = copy shaken
  judged.shoot(Shot { angle: 0, power: 25 })

  (button, game) = each(
    ("Add", fresh),
    ("Add", said),
    ("Say it", fresh),
    ("Remove: red is pocketed", said),
    ("Left boot: Pay 10 teeth", said),
    ("Rehearse", said),
    ("Shake on it", said),
    ("Shoot", shaken),
    ("Next table", judged),
  )

  tab = open_saved(game)
  tab.click(button)
  after_one_click = tab.stored(:local, "game")
  expect after_one_click != json.encode(game)

  tab.store(:local, "game", json.encode(game))
  wait(1s)
  tab.double_click(button)
  expect tab.stored(:local, "game") == after_one_click
}
