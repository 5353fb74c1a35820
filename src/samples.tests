// An exercise that the tests share.
pub const drinks = """
  step coffee
    show What do you drink?
    cue k
    cue cof
    cue coffee
    yes tea
    no cup
    skip milk
  step cup
    cue a cup of
  step tea
    cue t
    cue tea
  step milk
    cue m
    cue milk
  """

// The texts of its cues.
pub const texts: List<Text> = ["k", "cof", "coffee", "a cup of", "t", "tea", "m", "milk"]
