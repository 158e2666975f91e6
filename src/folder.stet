// The folder that a film is saved in: what its files are called, and the order that they come and
// go in. The frames are saved first, then any nets, and the flipbook last. They can all be made
// again, so they're saved without waiting for the disk.
import io

const nets_name = "nets.html"
const flipbook_name = "flipbook.html"

pub fn frame_name(number: Int) -> Text { "frame-{number.zero_pad(5)}.svg" }

// A folder that this run has to itself, until it's dropped.
pub type Folder { path: Path, lock: io.Lock }

// Makes the folder, if it's missing.
pub fn make(path: Path) { io.make_folders(path) }

// Waits for any other run to finish with the folder, and clears out the last film. Its files go in
// the opposite order to the one they're saved in, so that neither page outlasts what it belongs
// with. The nets' removal is synced, so that a power cut can't bring them back beside new frames.
pub fn Folder.take_over(path: Path) -> Folder {
  folder = Folder { path, lock: io.lock("{path}/") }
  io.remove(folder.flipbook_path(), durable: false)
  io.remove(folder.nets_path())
  for name in io.list_names(path) {
    if is_frame(name) { io.remove("{path}/{name}", durable: false) }
  }

  folder
}

pub fn Folder.save_frame(self, number: Int, svg: Str) {
  io.save("{@path}/{frame_name(number)}", svg, durable: false)
}

// Call this after the last frame, so that the flipbook is only there once all of the film is.
pub fn Folder.save_pages(self, nets: Str?, flipbook: Str) {
  if nets is some(page) {
    io.sync(@path)  // Or a power cut could bring the last run's frames back, beside these nets.
    io.save(@nets_path(), page, durable: false)
  }

  io.save(@flipbook_path(), flipbook, durable: false)
}

pub fn Folder.nets_path(self) -> Path { "{@path}/{nets_name}" }

pub fn Folder.flipbook_path(self) -> Path { "{@path}/{flipbook_name}" }

fn is_frame(name: Str) -> Bool {
  number = name.trim_prefix("frame-").trim_suffix(".svg").parse_digits(10) else return false
  number >= 1 and name == frame_name(number)
}

test "only a frame's exact name is taken for a frame" {
  expect is_frame(each("frame-00001.svg", "frame-123456.svg"))
  expect not is_frame(each("frame-00000.svg", "frame-4.svg", "00004", "frame-00004.svg.bak"))
}
