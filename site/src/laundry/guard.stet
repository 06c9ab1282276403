// The guard, who is in every picture and always has the sock.
import shading { fract, srgb }
import ../dice { Dice }
import ../hope { Hope }
import ../ink { Pen }
import ../painting { fine, width }
import ../path { Place }

// Lays a picture's figures across it, as Dice.arrange does. The last of them is the guard, who has
// to be near the right, since the tunnel ends at his feet.
pub fn arrange(edit dice: Dice, widths: [F32]) -> List<F32> {
  loop {
    middles = dice.arrange(widths, 3, width - 3)
    if middles[middles.size - 1] > width * 0.7 { return middles }
  }
}

// His face, cap and badge, each eye, and his nose with its moustache.
pub const head_lines = 6

// The middle of his face is at the origin, and he scowls down toward +x.
pub fn draw_head(edit pen: Pen, head: Place) {
  claim pen.lines == old pen.lines + head_lines

  left_cheek = "-3.8,-3.2 -3.8,-1 Q -5.4,-1.6 -5,0 Q -4.8,1 -3.8,1 Q -3.8,4.6 0,4.6"
  right_cheek = "Q 3.8,4.6 3.8,1 Q 4.8,1 5,0 Q 5.4,-1.6 3.8,-1 3.8,-3.2"
  pen.outline(head.path("{left_cheek} {right_cheek}"), nib: :regular)

  crown = "-4,-4.4 Q -6.2,-5.6 -5,-6.8 Q 0,-9.2 5.4,-7.4 Q 6.2,-6 4,-4.4 Z"
  visor = "-4,-3.2 Q 1,-1.4 6,-2.6 4,-3.2 4,-4.4 4,-3.2 -4,-3.2 Q 1,-2.2 5,-2.8"
  pen.outline(head.path("{crown} {visor}"))
  pen.line(head.path("0.6,-5.1 -0.3,-6 -0.3,-7 1.5,-7 1.5,-6 Z"), nib: :thin)

  pen.line(head.path("-2.8,-1.4 -0.4,-0.7 -1.2,-0.9 Q -1.8,0.2 -1,0.1 -0.9,-0.7"))
  pen.line(head.path("3.2,-1.4 1.1,-0.7 2,-1 Q 1.6,0.2 2.4,0.1 2.4,-1"))
  nose = "0.4,-0.2 Q 2,1.6 0.4,1.5"
  moustache =
    "Q -1.6,1 -2.5,3 Q -0.6,2.9 0.4,1.9 Q 1.4,2.9 3,3 Q 2.4,1 0.4,1.5 -1.8,2.5 0.4,1.8 2.4,2.5"
  pen.line(head.path("{nose} {moustache}"))
}

// The sock, and his fist.
pub const sock_lines = 2

// The sock hangs from his fist, at the origin. The paint is only a striped streamer that the wind
// has bent, and it's the ink that gives it a heel.
pub fn add_sock(edit hope: Hope, fist: Place) {
  claim hope.pen.lines == old hope.pen.lines + sock_lines

  hope.paint.fill(
    fist.path("-1.9,0.8 2,0.8 Q 1,8.6 7.4,11 Q -2.2,11 -1.9,0.8"),
    fine,
    at => srgb(if fract(fist.local(at).length() / 4.6 - 0.1) < 0.5 { 0xee4538 } else { 0xffefcc }),
    at => (fist.local(at).y - 3) * -0.09 * fist.facing,
  )

  cuff = "-1.9,2.8 2,2.8 2,0.8 -1.9,0.8"
  heel = "-1.9,7.4 Q 0.8,7.8 0.4,10.6 Q 0.8,7.8 -1.9,7.4 Q -2.6,10 0.4,10.6"
  hope.pen.cover(fist.path("-1.9,0.8 -2,10 6,12.2 7.6,9.6 2.2,6.4 2,0.8"))
  hope.pen.line(fist.path("{cuff} {heel} 5,12 Q 8.6,12 7,9.2 Q 2,7.4 2.1,5.6 2,2.8"))
  knuckles = "-1.8,-0.8 Q 0,-2.4 1.8,-0.8 Q 2.2,1.8 0.7,1.2 0.6,0 0.7,1.2 Q 0,2 -0.6,1.2 -0.6,0"
  hope.pen.outline(fist.path("{knuckles} -0.6,1.2 Q -2.4,1.6 -1.8,-0.8"), nib: :regular)
}

pub const tie_lines = 1

// His collar and tie, which hang from the origin.
pub fn draw_tie(edit pen: Pen, neck: Place) {
  claim pen.lines == old pen.lines + tie_lines

  collar = "-3,-0.6 -1.8,1.9 0,0.3 1.8,1.9 3,-0.6 1.8,1.9 0,0.3"
  pen.line(neck.path("{collar} -0.9,6 0,7.4 0.9,6 0,0.3 -0.4,6.2 0,7 0.4,6.2 0,2 0,7"))
}

// The belt, and the key.
pub const belt_lines = 2

// His belt, with its buckle at the origin and a key hanging from one end.
pub fn draw_belt(edit pen: Pen, buckle: Place, half_width: F32) {
  claim pen.lines == old pen.lines + belt_lines

  pen.line(buckle.box(-half_width, -1.4, half_width, 1.4).then(buckle.box(-1.3, -1.4, 1.3, 1.4)))
  ring = "0,0 Q -1.3,0 -1.3,-1.2 Q -1.3,-2.4 0,-2.4 Q 1.3,-2.4 1.3,-1.2 Q 1.3,0 0,0"
  pen.line(buckle.part(2.2 - half_width, 3.8).path("{ring} 0,3.6 1.1,3.6 0,3.6 0,2.6 1,2.6"))
}

// Each leg.
pub const trouser_lines = 2

// His legs, with the origin between his boots.
pub fn draw_trousers(edit pen: Pen, feet: Place) {
  claim pen.lines == old pen.lines + trouser_lines

  for side in [F32(-1), 1] {
    leg =
      "0,-16.6 5.9,-16.6 6.8,-3.6 Q 11.4,-3 11.2,0.7 1,0.7 1.2,-3.4 6.8,-3.6 1.2,-3.4 0.9,-9 0,-12"
    pen.outline(Place { ..feet, facing: side }.path(leg))
  }
}
