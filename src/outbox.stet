// Holds what a player has been told until their connection can send it.
import ./view

pub const max_outbox_size = 64 << 10  // A client that falls further behind is disconnected.
const cut_off_notice = "{view.too_far_behind}\n"

// What a visitor has yet to be sent. If `is_last` is set, their connection ends after that.
pub data Outbox { text: Text = "", is_last: Bool = false }

pub fn Outbox.add(edit self, text: Str) {
  claim adds_line(old self, self, text)

  if @is_last { return }
  @is_last = @text.size + text.size > max_outbox_size
  @text.add(if @is_last { cut_off_notice } else { "{text}\n" })
}

pub spec fn adds_line(was: Outbox, now: Outbox, text: [u8]) -> Bool {
  opaque
  if was.is_last { return now == was }
  now.is_last == (was.text.size + text.size > max_outbox_size)
    and now.text == was.text + if now.is_last { cut_off_notice.bytes } else { text + "\n" }
}

// The `about` line lets the proofs of secrecy use this without naming it.
pub proof fn same_line(
  a: Outbox,
  b: Outbox,
  a_now: Outbox,
  b_now: Outbox,
  a_text: [u8],
  b_text: [u8],
) {
  about adds_line(a, a_now, a_text), adds_line(b, b_now, b_text)
  claim if adds_line(a, a_now, a_text)
      and adds_line(b, b_now, b_text)
      and a == b
      and a_text == b_text {
    a_now == b_now
  }
}
