// The folder that the frames are saved in.
import io

pub fn file_name(number: Int) -> Text { "frame-{number.zero_pad(5)}.svg" }

// Frames can be made again, so they're saved without waiting for the disk.
pub fn save(folder: Path, number: Int, svg: Str) {
  io.save("{folder}/{file_name(number)}", svg, durable: false)
}

// Removes an earlier run's frames, so that none can be taken for this run's.
pub fn remove_all(folder: Path) {
  for name in io.list_names(folder) {
    if is_frame(name) { io.remove("{folder}/{name}", durable: false) }
  }
}

fn is_frame(name: Str) -> Bool {
  number = name.trim_prefix("frame-").trim_suffix(".svg").parse_digits(10) else return false
  number >= 1 and name == file_name(number)
}

test "only a frame's exact name is taken for a frame" {
  expect is_frame(each("frame-00001.svg", "frame-123456.svg"))
  expect not is_frame(each("frame-00000.svg", "frame-4.svg", "00004", "frame-00004.svg.bak"))
}
