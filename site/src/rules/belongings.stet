import json { Json }

// The things that the crocodile has taken, and how many teeth he wants for each.
pub table Belonging | label: Str     | ransom: Int | benefit: Str {
  boot              | "Left boot"    | 10          | "A dry foot"
  notebook          | "Notebook"     | 25          | "Five clauses to a claim, not three"
  spectacles        | "Spectacles"   | 35          | "See one event further as you aim"
  watch             | "Pocket watch" | 40          | "Two more tables tonight"
  compass           | "Compass"      | 50          | "Points where his true shots went"
  house_key         | "House key"    | 80          | "A way to get indoors"
}

Belonging is Json
