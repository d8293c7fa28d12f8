import json { Json }

// The things that the crocodile has taken, and how many teeth he wants for each.
pub table Belonging | label: Str     | ransom: Int | benefit: Str {
  boot              | "Left boot"    | 10          | "No help at all, but your sock is wet"
  notebook          | "Notebook"     | 25          | "Five clauses to a claim, not three"
  compass           | "Compass"      | 30          | "Points the way his true shots went"
  watch             | "Pocket watch" | 40          | "Time for two more tables tonight"
  spectacles        | "Spectacles"   | 55          | "Aim three events ahead, not one"
  house_key         | "House key"    | 90          | "You can’t go home without it"
}

Belonging is Json
