// The caller chooses how much of a box's room is shared evenly.
import fnv
import random
import steering { Input, Writer }

// The hashes were recorded before there was such an option.
test "if the even share is left alone, every frame is the same to the last bit" {
  (count, recorded) =
    each((2, u64(0xc92fb161b846156a)), (4, u64(0x1cabb781e3fda97e)), (27, u64(0xfc51d2c9a89acf44)))
  var writer = Writer(List.filled_by(count, index => "<{index}>"))
  var hand = random.new(1), model = random.new(2), seen = ""
  for tick in 0..300 {
    input = Input.pointer(0.3 + 0.7 * hand.float(), hand.float())
    frame = writer.step(input, 100ms * tick, _ => {
      List.filled_by(count, _ => if model.below(3) == 0 { 0.0 } else { model.float().powi(8) })
    })

    seen.add(frame.text)
    for box in frame.boxes {
      seen.add(" {box.top.bits()} {box.bottom.bits()} {box.left.bits()}")
    }
  }

  expect fnv.hash_64(seen) == recorded
}
