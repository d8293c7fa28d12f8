import ./clauses { feats_of }
import ./events { Ball }

test "each of a ball's feats can be promised or denied" {
  expect feats_of(:red).map(feat => clause_text(:happens(feat))) == [
    "red moves",
    "red touches white",
    "red touches blue",
    "red touches green",
    "red hits a cushion",
    "red hits at least two cushions",
    "red hits at least three cushions",
    "red hits at least four cushions",
    "red is pocketed",
  ]
  expect feats_of(:white).map(feat => clause_text(:never_happens(feat))) == [
    "white touches no ball",
    "white never touches red",
    "white never touches blue",
    "white never touches green",
    "white hits no cushion",
    "white hits fewer than two cushions",
    "white hits fewer than three cushions",
    "white hits fewer than four cushions",
    "white is not pocketed",
  ]
}

test "white is said to touch a ball, and another ball to be touched by nothing" {
  expect clause_text(:happens(Feat { ball: :white, deed: :touches_any })) == "white touches a ball"
  expect clause_text(:never_happens(Feat { ball: :green, deed: :touches_any }))
    == "nothing touches green"
}

// The slip tells its rows apart by their words, and the composer its deeds.
test "no two clauses read the same" {
  feats = Ball.all.flat_map(feats_of)
  var texts = Set<Text>()
  for feat in feats {
    texts.add(clause_text(:happens(feat)))
    texts.add(clause_text(:never_happens(feat)))
    for later in feats { texts.add(clause_text(:precedes(feat, later))) }
  }

  expect feats.size == 36 and texts.size == 36 + 36 + 36 * 36
}
