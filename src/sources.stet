// Where a text comes from, which decides some of the rules that it's read by.

pub type Source =
  | input    // The user supplied it, so it has no bad tokens to keep whole. The plan counts too.
  | results  // A command printed it. Error output and the list of bad tokens count too.
