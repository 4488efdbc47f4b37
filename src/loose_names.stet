// Names are compared loosely. If a stray capital, accent or space made one elevator two, each would
// seem to be a spare for the other. If it made one sidewalk two, she'd be given the easier.
import text_search
import unicode

pub fn loose_name(name: Str) -> Text {
  visible = unicode.split_where(name, letter => unicode.is_default_ignorable(letter)).join("")
  unicode.words(text_search.fold(unicode.name_key(visible))).join("")
}
