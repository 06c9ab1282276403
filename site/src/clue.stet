// What he meets underground. `guess` is what he makes of it, and `truth` is what the ink shows.
pub table Clue | label: Str | guess: Str                                  | truth: Str {
  warmth       | "Warmth"   | "Warmth! That must be the sun."             | "The sun is a dryer door."
  sloshing     | "Sloshing" | "Sloshing! That must be the sea."           | "The surf is suds."
  singing      | "Singing"  | "Someone is singing. A village!"            | "The village is soap on shelves."
  grit         | "Grit"     | "White grit. Sand, and surely a palm tree!" | "The palm is a mop."
  flapping     | "Flapping" | "Something flaps overhead. Sails!"          | "The sails are sheets."
  beam         | "A beam"   | "A beam sweeps by. A lighthouse!"           | "The lighthouse is a guard, holding a sock."
}
