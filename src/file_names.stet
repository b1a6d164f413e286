// The names that evidence goes by. A computer picks the program that opens a file by its ending,
// and the member who chose the name may be anyone.
import server/backend_uploads { SavedFile }

// Its name ends as its real kind does, and has nothing in it that could make it read otherwise.
pub spec fn is_truly_named(file: SavedFile) -> Bool {
  name = file.name.lower_ascii()
  ends_truly = match file.media_type {
    "application/pdf" => name.ends_with(".pdf")
    "image/png" => name.ends_with(".png")
    "image/jpeg" => name.ends_with(".jpg") or name.ends_with(".jpeg")
    "image/gif" => name.ends_with(".gif")
    "image/webp" => name.ends_with(".webp")
    else => false
  }

  ends_truly and reads_in_order(file.name)
}

spec fn reads_in_order(name: Str) -> Bool {
  every code in utf8_chars(name) {
    code is not 0x61c | 0x200e | 0x200f | 0x202a..=0x202e | 0x2066..=0x2069
  }
}

// The kinds of file that are taken. A name that has none of its kind's endings gets the first.
pub fn endings_of(media_type: Str) -> List<Text>? {
  match media_type {
    "application/pdf" => [".pdf"]
    "image/png" => [".png"]
    "image/jpeg" => [".jpg", ".jpeg"]
    "image/gif" => [".gif"]
    "image/webp" => [".webp"]
    else => none
  }
}

pub fn truly_named(file: SavedFile) -> SavedFile {
  claim is_truly_named(result)
  claim identical(result, SavedFile { ..file, name: result.name })

  endings = endings_of(file.media_type) else panic("no other kind of file is ever saved")
  SavedFile { ..file, name: with_stem(with_ending(without_direction_marks(file.name), endings)) }
}

fn with_ending(name: Text, endings: [Text]) -> Text {
  if endings.any(it => name.lower_ascii().ends_with(it)) { name } else { name + endings[0] }
}

// A browser drops the dots and spaces that a name begins with, so would save ".pdf" as "pdf".
fn with_stem(name: Text) -> Text {
  claim result.ends_with(name)
  claim if reads_in_order(name) { reads_in_order(result) }

  proof utf8_chars_join("file", name)
  has_stem = name.cut_last('.').0.char_list().any(c => c != '.' and not c.is_space())
  if has_stem { name } else { "file" + name }
}

// These are Unicode's Bidi_Control characters, with which "fdp.bat" can be shown as "tab.pdf".
fn without_direction_marks(name: Str) -> Text {
  claim reads_in_order(result)

  var kept = ""
  for c in name.chars {
    invariant reads_in_order(kept)

    if c is not '\u{61c}' | '\u{200e}' | '\u{200f}' | '\u{202a}'..='\u{202e}'
        | '\u{2066}'..='\u{2069}' {
      kept.push_char(c)
    }
  }

  kept
}
