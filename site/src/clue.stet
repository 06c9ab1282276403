// What he meets underground. A clue is a `sign` of some color, which reaches him from the room
// above through a `fixture`.
pub type Fixture = pipe | grate | crack
pub type Sign = heat | drips | notes | grains | rag | light

pub table Clue | label: Str | fixture: Fixture | sign: Sign | color: u32 {
  warmth       | "Warmth"   | :pipe            | :heat      | 0xff8a3a
  sloshing     | "Sloshing" | :pipe            | :drips     | 0x5cc4ee
  singing      | "Singing"  | :grate           | :notes     | 0xffd9e6
  flapping     | "Flapping" | :grate           | :rag       | 0xffffff
  grit         | "Grit"     | :crack           | :grains    | 0xffeec4
  beam         | "A beam"   | :crack           | :light     | 0xffee8a
}
