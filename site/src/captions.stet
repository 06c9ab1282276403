// The words under the picture.
import ./picture { Picture }
import ./schedule { Time, beat_at }

pub fn narration(picture: Picture, time: Time) -> Text {
  beat = beat_at(time)
  match beat.act {
    :arriving => "One prisoner, one spoon, and a good feeling about this tunnel."
    :noticing(hope) | :digging(hope) => picture.clues[hope].guess
    :pushing => "The seaside is just above him. One last push…"
    :staring => picture.clues[(time - beat.from) * picture.clues.size / (beat.to - beat.from)].truth
    :sighing => "It's the prison laundry. He sighs."
    :leaving => "Still, he has always wanted to see the mountains."
  }
}

pub fn tally(picture: Picture, time: Time) -> Text {
  "Spoonfuls: {picture.plan.thrown(time).with_commas()}"
}
