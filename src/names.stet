// People's names, and who shares one.
import text_search
import unicode
import server/store
import ../share/wording { UserName }

// Names are the same if their keys are. Case, accents and extra spaces make no difference.
pub fn name_key(name: Str) -> Text {
  claim never panics

  unicode.words(text_search.fold(name)).join(" ")
}

expect name_key(each("Sam Lee", " SÁM  lee ", "Sa\u{301}m\u{a0}Lee")) == "sam lee"
expect name_key(each("Sam Leeson", "SamLee", "Sam-Lee", "Lee Sam")) != "sam lee"

pub type Names = store.Table<Text, UserName, store.InMemory, NameIndexes>

pub data NameIndexes { name: store.Index<Text> }

pub NameIndexes is store.Indexes<Text, UserName> {
  fn add_keys(edit self, _id: Text, name: UserName) { @name.add(name_key(name)) }
}

// Returns the ids of everyone whose name has this `name_key`.
pub fn people_called(names: Names, key: Text) -> List<Text> {
  claim every id: Text {
    result.has(id) == (names.row(id) is some(name) and name_key(name) == key)
  }

  names.all_with_key(it => it.name, key).keys()
}
