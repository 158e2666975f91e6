// The folder that the frames are saved in.
import io

pub fn file_name(number: Int) -> Text { "frame-{number.zero_pad(5)}.svg" }

// Frames can be made again, so they're saved without waiting for the disk.
pub fn save(folder: Path, number: Int, svg: Str) {
  io.save("{folder}/{file_name(number)}", svg, durable: false)
}

// Removes what's left of an earlier, longer run, which would otherwise play on after this one's
// end.
pub fn remove_leftovers(folder: Path, frame_count: Int) {
  for name in io.list_names(folder) {
    if is_leftover(name, frame_count) { io.remove("{folder}/{name}", durable: false) }
  }
}

fn is_leftover(name: Str, frame_count: Int) -> Bool {
  number = name.trim_prefix("frame-").trim_suffix(".svg").parse_digits(10) else return false
  number > frame_count and name == file_name(number)
}

test "only a later frame's exact name is a leftover" {
  expect is_leftover(each("frame-00004.svg", "frame-123456.svg"), 3)
  expect not is_leftover(each("frame-00003.svg", "frame-4.svg", "00004", "frame-00004.svg.bak"), 3)
}
