// A painting that has been made into files: one at full size, and one for the daybook's list.
import browser

const small_width = 200

// Every PNG ends with this chunk: a length of 0, the name IEND, and its checksum.
const png_ending: List<u8> = [0, 0, 0, 0, 'I', 'E', 'N', 'D', 0xae, 0x42, 0x60, 0x82]

pub data Picture { title: Text, full: File, small: File }

// Gives none if the browser can't make the files.
pub fn picture_of(canvas: HTMLCanvasElement, title: Text) -> Picture? {
  reduced = blank_canvas(small_width, small_width * canvas.height / canvas.width)
  pen = try reduced.get_context("2d")
  pen.image_smoothing_quality = :high
  pen.draw_image(canvas, 0, 0, reduced.width, reduced.height)

  // A busy browser puts off each of these for a second, so they wait together.
  (full, small) = await all(() => canvas.blob("image/png"), () => reduced.blob("image/png"))
  Picture(title, try full, try small)
}

pub fn Picture.new(title: Str, full: Blob, small: Blob) -> Picture {
  Picture { title, full: as_png(full, title), small: as_png(small, title) }
}

pub fn as_png(contents: Blob, title: Str) -> File {
  File([contents], "{title}.png", type: "image/png")
}

// It reads only the last few bytes, so it's quick for a whole daybook of paintings.
pub fn is_cut_short(png: File) -> Bool {
  size = Files.size(png)
  if size < png_ending.size { return true }
  await Files.read_bytes(Files.slice(png, size - png_ending.size, size)) != some(png_ending)
}

pub fn blank_canvas(width: Int, height: Int) -> HTMLCanvasElement {
  canvas = document.create_element("canvas")
  canvas.width = width
  canvas.height = height
  canvas
}
