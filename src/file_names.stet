// The names that evidence goes by. A computer picks the program that opens a file by its ending,
// and the member who chose the name may be anyone.
import server/backend_uploads { SavedFile }

// Its name ends as its real kind does, and has nothing in it that could make it read otherwise.
pub spec fn is_truly_named(file: SavedFile) -> Bool {
  name = file.name.lower_ascii()
  ends_truly = match file.media_type {
    "application/pdf" => name.ends_with(".pdf")
    "image/png" => name.ends_with(".png")
    "image/jpeg" => name.ends_with(".jpg") or name.ends_with(".jpeg")
    "image/gif" => name.ends_with(".gif")
    "image/webp" => name.ends_with(".webp")
    else => false
  }

  ends_truly and every code in utf8_chars(file.name) {
    code is not 0x61c | 0x200e | 0x200f | 0x202a..=0x202e | 0x2066..=0x2069
  }
}
