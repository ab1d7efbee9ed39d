// A bucket's note and amount, which are on the bucket or on a flag. picture/labels.stet says which.
import page { Rect }
import ./picture/labels { Flag, Placing }
import ./picture/pails { color_of }
import ./rules/buckets { Bucket }
import ./state

// It's the same element wherever it's placed, so that a finger can drag its bucket by it.
pub view BucketLabel(bucket: Bucket, placing: Placing) {
  live held = state.shelter.water.held_by(bucket)
  live shift = if placing is :on_bucket(pixels) { pixels } else { 0.0 }
  live flag: Flag? = if placing is :flag(it) { it } else { none }

  <span
    id="bucket-{bucket.name}"
    class.flag={@flag is not none}
    class.flies-right={@flag?.flies_right == true}
    style.translate="{@shift}px"
    style.--color="rgb({color_of(bucket)})"
    style.--rise="{@flag?.rise else 0.0}px"
    style.--flags-below="{@flag?.flags_below else 0}"
  >
    <b>{state.shelter.note_of(bucket).label()}</b>
    " "
    <small>
      if @held == bucket.capacity { "Full" } else { "{@held / 1000}.{@held / 100 % 10} L" }
    </small>
  </span>
}

// Where a bucket's note and its amount are, from the picture's top left corner. The painter keeps
// the water line off them. They're measured, since their size is up to the browser's fonts.
pub fn words_on(bucket: Bucket) -> List<Rect> {
  picture = page.rect("#picture") else return []
  boxes = ["b", "small"].filter_map(tag => page.rect("#bucket-{bucket.name} {tag}"))
  boxes.map(box => Rect { ..box, x: box.x - picture.x, y: box.y - picture.y })
}
