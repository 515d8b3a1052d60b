// What's done when some of the stored field can't be read.
import ../rules/field { is_damaged }
import ./notices

// Gives whether there's any. The next save leaves out what can't be read, so the text is copied
// first.
pub fn report_damage() -> Bool {
  text = Storage.get(:local, "field") else return false
  if not is_damaged(text) { return false }
  _ = Storage.set(:local, "field.unread", text)
  notices.say_field_is_damaged()
  true
}
