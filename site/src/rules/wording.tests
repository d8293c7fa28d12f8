import ./clauses { feats_of }

test "each of a ball's feats can be promised or denied" {
  expect feats_of(:red).map(feat => clause_text(:happens(feat))) == [
    "red moves",
    "red touches white",
    "red touches blue",
    "red touches green",
    "red hits a cushion",
    "red hits at least two cushions",
    "red hits at least three cushions",
    "red hits at least four cushions",
    "red is pocketed",
  ]
  expect feats_of(:white).map(feat => clause_text(:never_happens(feat))) == [
    "white touches no ball",
    "white never touches red",
    "white never touches blue",
    "white never touches green",
    "white hits no cushion",
    "white hits fewer than two cushions",
    "white hits fewer than three cushions",
    "white hits fewer than four cushions",
    "white is not pocketed",
  ]
}
