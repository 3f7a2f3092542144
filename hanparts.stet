// Finds Chinese characters from the pieces that they're built of.

pub module
