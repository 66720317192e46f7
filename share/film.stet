// Film sizes, film speeds, and the cameras that accept them.
import calls

// `most_frames` is what a half-frame camera gets from a roll.
pub table FilmSize | label: Str | usual_frames: Int | most_frames: Int {
  size_135         | "35mm"     | 36                | 72
  size_120         | "120"      | 12                | 16
  size_127         | "127"      | 12                | 16
  size_110         | "110"      | 24                | 24
}

pub fn FilmSize.range_text(self) -> Text { "A roll of {@label} has 1 to {@most_frames} frames." }

pub fn FilmSize.check_frame_count(self, count: Int, field: Literal) {
  if count < 1 or count > @most_frames { fail calls.invalid(@range_text(), field: field) }
}

// The ISO speeds that film is sold in.
pub const speeds = [25, 50, 80, 100, 125, 160, 200, 400, 800, 1600, 3200]

pub type Speed = Int where speeds.has(it), "Choose one of the listed speeds."

pub type CameraName = Text
  where not it.is_blank() and it.char_count() <= 60, "Name the camera, in up to 60 characters."

pub data Camera { name: CameraName, size: FilmSize, slowest: Speed, fastest: Speed }
  where slowest <= fastest, "The slowest speed can't be above the fastest."

pub fn Camera.accepts(self, size: FilmSize, speed: Int) -> Bool {
  @size == size and @slowest <= speed <= @fastest
}

pub fn Camera.film_text(self) -> Text {
  range = if @slowest == @fastest { "{@slowest}" } else { "{@slowest}–{@fastest}" }
  "{@size.label} film · ISO {range}"
}
