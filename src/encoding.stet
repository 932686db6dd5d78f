// Editors on Windows may begin a file with a byte-order mark. Where traces were joined, any line
// may begin a file.
pub fn without_byte_order_mark(text: [u8]) -> [u8] { text.strip_prefix("\u{feff}") else text }
