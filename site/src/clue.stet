// What he meets underground. A clue is a `sign` of some color, which reaches him from the room
// above through a `fixture`.
pub type Fixture = pipe | grate | crack

pub type Sign =
  | waves
  | drips
  | notes
  | grains
  | rag
  | light
  | gusts
  | steam
  | carrot
  | buzz
  | wisps
  | stars
  | shocks
  | door_key
  | rings
  | zigzags
  | clothes_peg
  | whirl
  | suction
  | coil

// A clue's row chooses its figure's dice, so add rows only at the end.
pub table Clue | label: Str    | fixture: Fixture | sign: Sign   | color: u32 {
  warmth       | "Warmth"      | :pipe            | :waves       | 0xff8a3a
  sloshing     | "Sloshing"    | :pipe            | :drips       | 0x5cc4ee
  singing      | "Singing"     | :grate           | :notes       | 0xffd9e6
  flapping     | "Flapping"    | :grate           | :rag         | 0xffffff
  grit         | "Grit"        | :crack           | :grains      | 0xffeec4
  beam         | "A beam"      | :crack           | :light       | 0xffee8a
  pale_light   | "Pale light"  | :grate           | :light       | 0xdce8ff
  draft        | "A draft"     | :grate           | :gusts       | 0xbfe6ff
  flakes       | "Flakes"      | :crack           | :grains      | 0xffffff
  whistle      | "A whistle"   | :pipe            | :steam       | 0x9fd0e0
  pine         | "Pine"        | :grate           | :waves       | 0x4fd08a
  carrot       | "A carrot"    | :crack           | :carrot      | 0xff8a2c
  golden_light | "A glow"      | :crack           | :light       | 0xffd050
  fluff        | "Green fluff" | :grate           | :wisps       | 0x9ce070
  apples       | "Apples"      | :grate           | :waves       | 0xff7080
  trickle      | "A trickle"   | :pipe            | :drips       | 0x5cc4ee
  hum          | "A hum"       | :pipe            | :buzz        | 0xf0c040
  straw        | "Straw"       | :crack           | :wisps       | 0xffdc70
  clatter      | "Clatter"     | :grate           | :stars       | 0xffc860
  thud         | "A thud"      | :crack           | :shocks      | 0xb4a8ff
  little_key   | "A key"       | :crack           | :door_key    | 0xd8e4f0
  clanging     | "Clanging"    | :pipe            | :rings       | 0xf0a860
  creaking     | "Creaking"    | :crack           | :zigzags     | 0x70d8e8
  peg          | "A peg"       | :grate           | :clothes_peg | 0xe8b878
  whirring     | "Whirring"    | :grate           | :whirl       | 0xc8f0ff
  roar         | "A roar"      | :crack           | :suction     | 0xe0c8b0
  tendril      | "A tendril"   | :grate           | :coil        | 0xffa040
}
