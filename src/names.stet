// When two people have the same name.
import text_search
import unicode

// Names are the same if their keys are. Case, accents and extra spaces make no difference.
pub fn name_key(name: Str) -> Text {
  claim never panics

  unicode.words(text_search.fold(name)).join(" ")
}

expect name_key(each("Sam Lee", " SÁM  lee ", "Sa\u{301}m\u{a0}Lee")) == "sam lee"
expect name_key(each("Sam Leeson", "SamLee", "Sam-Lee", "Lee Sam")) != "sam lee"
