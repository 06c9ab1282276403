import ../schedule { hope_count }
import ./pose { pose_at }

test "any clue shows its sign by his face when he meets it, and nothing shows before he's near" {
  (clue, hope) = (each(Clue.all), each(0..hope_count))
  (course, clues) = (Tunnel { exit: 125, winding: 1 }, List.filled(hope_count, clue))
  time = meeting(hope) + 1000
  face = course.position(time) + pose_at(time).head
  expect blobs(clues, course, time).any(part => {
    part.opacity > 0.2 and part.to.y > opening(course, hope).y and (part.to - face).length() < 5.5
  })

  earlier = blobs(clues, course, meeting(hope) - 2200)
  expect earlier.all(part => part.from.x < course.stop(hope) - 5)
}
