// The exercises that the tests share.
pub const drinks = """
  step coffee
    show What do you drink?
    cue k
    cue cof
    cue coffee
    yes tea
    no cup
    skip milk
  step cup
    cue a cup of
  step tea
    cue t
    cue tea
  step milk
    cue m
    cue milk
  """

pub const timed = """
  step coffee
    show A hot, dark drink.
    wait 2s
    cue kuh
    cue coff
    cue coffee
    no coffee
  step toast
    cue tuh
    cue toast
  """

pub const toast_first = """
  step toast
    cue tuh
    cue toast
  step coffee
    wait 2s
    cue kuh
    cue coffee
  """

pub const coffee = """
  step coffee
    wait 2s
    cue kuh
    cue coffee
  """

// The texts of their cues.
pub const texts: List<Text> = [
  "k", "cof", "coffee", "a cup of", "t", "tea", "m", "milk", "kuh", "coff", "tuh", "toast",
]
