// The clock that everything on the snow moves by.

// A hidden tab gets no frames, so a longer gap between two of them counts as this much.
const longest_frame_ms = 100.0

// A longer gap also means that the page was held up. A finger's reports can then come several
// frames late, so the page has to run smoothly for this long before it has surely heard them all.
const backlog_ms = 200.0

// `ms` is how far things move on in this frame.
pub data Frame { time: F64, ms: F64, has_backlog: Bool }

pub fn each_frame(play: fn(Frame)) {
  var last = await Window.next_frame()
  var held_up_at = last
  loop {
    time = await Window.next_frame()
    if time - last > longest_frame_ms { held_up_at = time }
    ms = min(time - last, longest_frame_ms)
    play(Frame { time, ms, has_backlog: time - held_up_at < backlog_ms })
    last = time
  }
}
