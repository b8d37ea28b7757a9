// Tells an animation from a still picture, by the marks that each kind of file has.

// The block that says how long a GIF's frame is shown.
const frame_mark: [u8] = [0x21, 0xf9, 0x04]

// A PNG or a WebP says that it's animated near its start, before any pixels.
const header_size = 65_536

pub fn is_animated(file: [u8]) -> Bool {
  if file.starts_with("GIF8") {
    // Each frame ends with a zero, which makes a chance match among the pixels unlikely.
    (_, after_first) = file.cut_bytes(frame_mark)
    return after_first?.contains(concat([[0], frame_mark])) == true
  }

  header = file[..min(file.size, header_size)]
  if header.starts_with("RIFF") { return header.contains("ANIM") }
  header.find_bytes("PNG") == 1 and header.contains("acTL")
}

expect is_animated(concat(["GIF89a", frame_mark, "pixels", [0], frame_mark]))
expect not is_animated(concat(["GIF89a", [0], frame_mark, "pixels", frame_mark]))
expect is_animated("RIFF....WEBPVP8X....ANIM") and not is_animated("RIFF....WEBPVP8 ")
expect is_animated(".PNG....IHDR....acTL") and not is_animated(".PNG....IHDR....IDAT")
expect not is_animated("A JPEG's comment: ANIM, acTL") and not is_animated("")
