// The text that commands print.
import printf
import ./layout { Layout }
import ./records { Records }

pub fn shape(layout: Layout) -> Text {
  pages = layout.geometry.page_count()
  "card: {pages} pages of {layout.geometry.page_size} bytes in {layout.group_count()} groups\n"
    + "journal: groups 0-{layout.journal_groups - 1}\n"
    + "largest record: {layout.sure_pages} pages\n"
}

// One line for each record, so a byte that could break the line is replaced.
pub fn listing(stored: Records) -> Text {
  var text = ""
  for key in stored.keys() {
    value = stored.get(key) else panic("a listed key has a value")
    text.add("{key} {printf.replace_control_chars(value.utf8_lossy())}\n")
  }

  text
}
