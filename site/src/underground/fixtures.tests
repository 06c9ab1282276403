import ../schedule { hope_count }
import ./pose { pose_at }

test "any clue shows its sign by his face when he meets it, and nothing shows before he's near" {
  (clue, hope) = (each(Clue.all), each(0..hope_count))
  (course, clues) = (Tunnel { exit: 125, winding: 1 }, List.filled(hope_count, clue))
  time = meeting(hope) + 1000
  face = course.position(time) + pose_at(time).head
  expect blobs(clues, course, time).any(part => {
    part.opacity > 0.2 and part.to.y > opening(course, hope).y and (part.to - face).length() < 5.5
  })

  earlier = blobs(clues, course, meeting(hope) - 2200)
  expect earlier.all(part => part.from.x < course.stop(hope) - 5)
}

// The half-unit squares that a clue's sign passes through, whatever its color.
fn silhouette(clue: Clue) -> Set<(Int, Int)> {
  parts = Source { at: Vec2.zero(), color: srgb(0xffffff), seconds: 2 }.blobs(clue.sign)
  var squares = Set<(Int, Int)>()
  for x in -16..16 {
    for y in -14..18 {
      at = vec2(F32(x), F32(y)) / 2
      if parts.any(part => part.finish != :glow and part.color_at(at, 0.3).a > 0.1) {
        squares.add((x, y))
      }
    }
  }

  squares
}

// The other clues may share a sign, as the smells of pine and apples do.
const b_clues: List<Clue> = [
  :clatter, :thud, :little_key, :clanging, :creaking, :peg, :whirring, :roar, :tendril,
]

test "each B figure's clue has a sign of its own, whose shape is unlike any other clue's" {
  clue = each(b_clues)
  mine = silhouette(clue)
  for other in Clue.all.filter(another => another != clue) {
    theirs = silhouette(other)
    shared = mine.count(square => theirs.has(square))
    expect other.sign != clue.sign and other.label != clue.label
    expect (other, shared * 2 < mine.size + theirs.size - shared) == (other, true)
  }
}
