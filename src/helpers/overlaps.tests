// People who act at the same time.

// When the colleague's change reaches the page: before the first press, only after it, or while
// it's on its way.
pub type Timing = shown | unheard | overtaking
