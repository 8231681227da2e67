// A headline as its feed sent it, and what its times say about it.
import sha256
import unicode

pub const max_outlet_size = 200
pub const max_text_size = 1_000

pub const max_delay = 20m      // A headline that takes longer than this to arrive is backlog.
pub const max_clock_skew = 2m  // How far an outlet's clock may run ahead of ours.

// Whether the text can go on one line of a page just as it is. It may have tabs, and the marks that
// set the direction of Arabic text.
fn is_quotable(text: Str) -> Bool {
  not unicode.trim(text).is_empty() and not text.char_list().any(char => {
    char != '\t' and unicode.category(char) is :control | :line_separator | :paragraph_separator
  })
}

pub type OutletName = Text where it.size <= max_outlet_size and is_quotable(it)
pub type HeadlineText = Text where it.size <= max_text_size and is_quotable(it)

pub data Timing {
  published: Moment,  // what the feed says
  received: Moment,   // when it first reached this server
}

pub type Delivery = timely | late | early

pub fn Timing.delivery(self) -> Delivery {
  delay = @received - @published
  if delay > max_delay { :late } else if delay < -max_clock_skew { :early } else { :timely }
}

// When the headline appeared. That can't be after it got here, whatever its feed says.
pub fn Timing.appeared(self) -> Moment { min(@published, @received) }

pub data Headline { outlet: OutletName, text: HeadlineText, timing: Timing }

pub type Fingerprint = [u8; 32]

// This is the same each time that a feed reader sends the same item.
pub fn Headline.fingerprint(self) -> Fingerprint {
  sha256.sha256("{@timing.published.micros()}\n{@outlet}\n{@text}")
}
