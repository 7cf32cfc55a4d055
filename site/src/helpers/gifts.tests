// Flowers for the page tests, each as the text that follows `#flower=` in its link.

// Both are six rose lotus petals over "We got a puppy", folded clockwise.
pub const puppy_in_newsprint = "16103.0000000.012345.V2UgZ290IGEgcHVwcHk"
pub const puppy_in_card = "16123.0000000.012345.V2UgZ290IGEgcHVwcHk"
