// Delays the reordering of a live list around someone who is about to click, and catches clicks on
// rows that have only just changed.

pub module
