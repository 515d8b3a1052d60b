// What the page says of its own accord.
import widgets/toasts

// A child needs this long to see a notice that comes unasked, and to read it.
const notice_time = 10s

pub fn say_field_is_damaged() {
  toasts.show("Some of your old tracks couldn't be read.", duration: notice_time)
}

pub fn say_field_is_full() {
  toasts.show("The field is full, so snow has covered the oldest prints.")
}

pub fn say_stroke_is_full() {
  toasts.show("That was a long way! Let go, and start a new trail.", duration: notice_time)
}
