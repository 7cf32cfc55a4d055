// Flowers for the page tests, each as the text that follows `#flower=` in its link.
import codec

// Both are six rose lotus petals over "We got a puppy", folded clockwise.
pub const puppy_in_newsprint = "16103.0000000.012345.V2UgZ290IGEgcHVwcHk"
pub const puppy_in_card = "16123.0000000.012345.V2UgZ290IGEgcHVwcHk"

// One layer of five stubs in newsprint, which opens in six seconds. With no message, it has a sun.
pub fn quick_gift(message: Str) -> Text {
  "1510{if message.is_empty() { 0 } else { 3 }}.055555.02413.{codec.base64_url(message)}"
}
