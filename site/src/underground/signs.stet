// How each sort of clue looks. A sound or a smell is drawn as a cartoonist would draw it.
import math { pi }
import shading { Rgb, Vec2, direction, fract, random, saturate, sin, srgb, vec2, white }
import ../clue { Sign }
import ./blob { Blob, chain, dot }
import ../path { Place }

// How far it is from a clue's opening down to the floor of the tunnel.
pub const drop: F32 = 7.8

// `seconds` counts from when he met the clue.
pub data Source { at: Vec2, color: Rgb, seconds: F32 }

pub fn Source.blobs(self, sign: Sign) -> List<Blob> {
  match sign {
    :waves => @waves()
    :drips => @drips() + @sound()
    :notes => @notes()
    :grains => @grains()
    :rag => @rag() + @sound()
    :light => @light()
    :gusts => @gusts()
    :steam => @steam() + @drips() + @sound()
    :carrot => @carrot()
    :buzz => @buzz() + @sound()
    :wisps => @wisps()
    :stars => @stars()
    :shocks => @shocks()
    :door_key => @door_key()
    :rings => @rings()
    :zigzags => @zigzags() + @drips()
    :clothes_peg => @clothes_peg()
    :whirl => @whirl()
    :suction => @suction() + @sound()
    :coil => @coil()
  }
}

// How far the kth of several things has got through its cycle, from 0 to 1.
fn Source.age(self, k: Int, count: Int, period: F32) -> F32 {
  fract(@seconds / period + F32(k) / F32(count))
}

// Where something is that drops from the opening, and comes to rest this far above the floor.
fn Source.fallen(self, x: F32, above_floor: F32) -> Vec2 {
  @at + vec2(x, saturate(@seconds * 1.4).powi(2) * (drop - above_floor))
}

fn Source.waves(self) -> List<Blob> {
  var parts: List<Blob> = [
    dot(@at, 7.5, @color, finish: :glow, opacity: 0.6 + sin(@seconds * 3) * 0.15),
  ]
  for wave in -1..=1 {
    points = List.filled_by(12, k => {
      down = 1 + F32(k) * 0.36
      @at + vec2(F32(wave) * (1 + down * 0.2) + sin(down * 2.6 - @seconds * 6) * 0.3, down)
    })

    parts.append(chain(points, 0.16, @color + 0.12))
  }

  parts
}

fn Source.drips(self) -> List<Blob> {
  drops = List.filled_by(4, k => {
    at = @at + vec2(random(k) * 1.6 - 0.6, 0.6 + @age(k, 4, 1.1).powi(2) * (drop - 1.4))
    Blob(at, at + vec2(0, 0.4), 0.3, @color)
  })

  half = vec2(0.5 + saturate(@seconds / 4) * 2, 0)
  puddle = @at + vec2(0, drop - 0.3)
  drops + [Blob(puddle - half, puddle + half, 0.36, @color)]
}

// Arcs that spread to either side of the fixture.
fn Source.sound(self) -> List<Blob> {
  var parts = List<Blob>()
  for k in 0..6 {
    age = @age(k / 2, 3, 1.3)
    arc = List.filled_by(5, step => {
      @at + vec2(0, -3.2) + direction(F32(k) * pi + F32(step - 2) * 0.17) * (4.2 + age * 3)
    })

    parts.append(chain(arc, 0.15, @color, opacity: sin(age * pi).powi(2)))
  }

  parts
}

fn Source.notes(self) -> List<Blob> {
  var parts = List<Blob>()
  for k in 0..3 {
    age = @age(k, 3, 3)
    (at, opacity) = (@at + vec2(sin(age * 7) * 1.3, age * 10 - 3.6), saturate(sin(age * pi) * 3))
    parts.push(Blob(at + vec2(-0.7, 0.2), at + vec2(-0.35, 0), 0.45, @color, opacity: opacity))
    parts.append(
      chain([at, at + vec2(0, -2), at + vec2(0.8, -1.3)], 0.14, @color, opacity: opacity)
    )
  }

  parts
}

fn Source.grains(self) -> List<Blob> {
  falling = List.filled_by(22, k => {
    age = @age(k, 22, 1.6)
    dot(
      @at + vec2((random(k) - 0.5) * 3.4 * age, age * (drop - 0.5)),
      0.13 + random(k + 50) * 0.14,
      @color,
    )
  })

  heap = List.filled_by(3, layer => {
    (middle, half) = (@at + vec2(0, drop - 0.3 - F32(layer) * 0.35), vec2(2 - F32(layer) * 0.9, 0))
    Blob(middle - half, middle + half, 0.32, @color, opacity: saturate(@seconds - F32(layer)))
  })

  falling + heap
}

// A corner of cloth that has slipped through the grate.
fn Source.rag(self) -> List<Blob> {
  List.filled_by(24, k => {
    t = F32(k) / 24
    ripple = sin(t * 6 - @seconds * 11)
    (middle, half) = (@at + vec2(ripple * t * 1.2, t * 8.4 - 6.4), vec2(1.5 * (1 - t), 0))
    Blob(middle - half, middle + half, 0.3, @color * (0.78 + ripple * 0.22))
  })
}

fn Source.light(self) -> List<Blob> {
  rays = List.filled_by(11, k => {
    heading = direction(pi / 2 + sin(@seconds * 1.6) * 0.3 + F32(k - 5) * 0.045)
    Blob(@at, @at + heading * (drop - 0.3), 0.36, @color, opacity: 0.22)
  })

  rays + [dot(@at, 3.5, @color, finish: :glow)]
}

// Each gust runs down the shaft, and curls up in his face.
fn Source.gusts(self) -> List<Blob> {
  var parts = List<Blob>()
  for k in 0..3 {
    age = @age(k, 3, 1.4)
    route = Place { at: @at + vec2(F32(k) - 0.6, F32(k) * 0.9) }.path(
      "0,-6 Q 0.6,-2 0.4,0 Q 0,3 -2,2.8 Q -3,1.4 -1.4,1.4"
    )
    first = (age * 15).to_int_clamped()
    parts.append(chain(route.points[first..first + 10], 0.15, @color, opacity: sin(age * pi)))
  }

  parts
}

fn Source.steam(self) -> List<Blob> {
  List.filled_by(7, k => {
    age = @age(k, 7, 1.5)
    dot(
      @at + vec2((random(k) - 0.6) * 5 * age, 0.5 + age * 3),
      0.3 + age,
      white,
      opacity: (1 - age) * 0.7,
    )
  })
}

// It drops through the crack, and sticks in the floor.
fn Source.carrot(self) -> List<Blob> {
  tip = @fallen(0.6, above_floor: 0.4)
  leaves = [F32(-0.5), 0.5, 1.5].map(
    x => Blob(tip + vec2(0.5, -3.4), tip + vec2(x, -5.2), 0.22, srgb(0x6cc455))
  )
  leaves
    + List.filled_by(12, k => dot(tip + vec2(0.04, -0.28) * F32(k), 0.15 + F32(k) * 0.045, @color))
}

fn Source.buzz(self) -> List<Blob> {
  [F32(-0.5), 0, 0.5].flat_map(lean => {
    points = List.filled_by(8, k => {
      shiver = (F32(k % 2) - 0.5) * (0.6 + sin(@seconds * 24) * 0.3)
      @at + vec2(shiver, 1.4 + F32(k) * 0.45).rotate(direction(lean))
    })

    chain(points, 0.14, @color)
  })
}

// Wisps tumble down, and some lie where they fell.
fn Source.wisps(self) -> List<Blob> {
  List.filled_by(12, k => {
    age = if k < 6 { @age(k, 6, 2.6) } else { saturate(@seconds / 2.6 - random(k)) }
    at = @at + vec2((random(k + 9) - 0.5) * 4 * age, age * (drop - 0.6))
    half = direction(age * 3 + random(k) - 0.5) * 0.8
    Blob(at - half, at + half, 0.15, @color)
  })
}

// Sharp little noises, which burst one after another.
fn Source.stars(self) -> List<Blob> {
  var parts = List<Blob>()
  for k, at in Place { at: @at }.path("-0.8,1.4 1.8,3.2 -0.4,5.2").points {
    for ray in 0..3 {
      half = direction(F32(ray) * pi / 3 + F32(k)) * (0.5 + @age(k, 3, 0.5) * 0.8)
      parts.push(Blob(at - half, at + half, 0.17, @color))
    }
  }

  parts
}

// Each blow from above spreads down the tunnel, and makes the loose earth jump.
fn Source.shocks(self) -> List<Blob> {
  var parts = List<Blob>()
  for k in 0..3 {
    age = @age(k, 3, 1.5)
    front = Place { at: @at + vec2(0, 0.4 + age * 4), size: 1 + age }.path("-1.4,0 0,0.8 1.4,0")
    parts.append(chain(front.points, 0.28, @color, opacity: saturate((1 - age) * 3)))
    hop = sin(@age(0, 1, 0.5) * pi) * (0.5 + random(k))
    parts.push(dot(@at + vec2(F32(k - 1) * 1.6, drop - 0.5 - hop), 0.32, @color))
  }

  parts
}

// It drops through the crack, and stands on end in the floor.
fn Source.door_key(self) -> List<Blob> {
  tip = Place { at: @fallen(0.4, above_floor: 0.6) }
  blade = tip.path("0,-3 0,0 1.2,0 0,0 0,-1 1,-1")
  chain(tip.circle(0, -4, 1).points, 0.26, @color) + chain(blade.points, 0.26, @color)
}

// A note that rings on, in widening circles.
fn Source.rings(self) -> List<Blob> {
  var parts = List<Blob>()
  for k in 0..3 {
    age = @age(k, 3, 1.8)
    ring = Place { at: @at }.circle(0.4, 3.4, 0.4 + age * 2.6)
    parts.append(chain(ring.points, 0.18, @color, opacity: saturate((1 - age) * 2.5)))
  }

  parts
}

// A harsh noise, which comes from one side of the opening and then the other.
fn Source.zigzags(self) -> List<Blob> {
  [F32(-1), 1].flat_map(side => {
    bolt = Place { at: @at, facing: side }.path("1.2,0.6 2.6,1 1.9,2.2 3.6,2.6 2.8,3.9 4.4,4.4")
    chain(bolt.points, 0.2, @color, opacity: 0.7 + sin(@seconds * 5) * side * 0.3)
  })
}

// It drops through the grate, and stands on its two legs.
fn Source.clothes_peg(self) -> List<Blob> {
  feet = Place { at: @fallen(0.4, above_floor: 0.6) }
  legs = feet.path("-0.7,0 -0.3,-2.6 0,-3.8 0.3,-2.6 0.7,0")
  chain(legs.points, 0.32, @color) + [dot(feet.point(0, -4.4), 0.75, @color)]
}

// Air that has been set spinning.
fn Source.whirl(self) -> List<Blob> {
  spiral = List.filled_by(36, k => {
    @at + vec2(0.3, 3.4) + direction(F32(k) * 0.45 - @seconds * 8) * (0.2 + F32(k) * 0.065)
  })

  chain(spiral, 0.18, @color)
}

// Dust that's drawn up off the floor of the tunnel, and into the opening.
fn Source.suction(self) -> List<Blob> {
  List.filled_by(15, k => {
    age = @age(k, 15, 0.9)
    from = vec2(F32(k * 2 % 5 - 2) * 1.4, drop - 1)
    mote = @at + from * (1 - age)
    Blob(mote, mote + from * 0.09, 0.12 + (1 - age) * 0.25, @color, opacity: saturate(age * 6))
  })
}

// A loose end, which dangles through the grate and sways.
fn Source.coil(self) -> List<Blob> {
  strand = List.filled_by(60, k => {
    t = F32(k) / 60
    @at + vec2(sin(@seconds * 2) * t * 0.7, t * 11.5 - 6) + direction(t * 26) * (0.4 + t * 0.6)
  })

  chain(strand, 0.17, @color)
}
