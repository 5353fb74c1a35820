# Naming things at breakfast. Spell each partial cue so that your voice says it well.
# A step with a wait lets the learner try first, and gives the next cue after each silence that long.
step coffee
  show A hot, dark drink, made from beans.
  wait 5s
  cue kuh
  cue coff
  cue coffee
  yes toast
  no coffee in a phrase

# This has no wait, since the learner has to hear the sentence before they can finish it.
step coffee in a phrase
  show Finish the sentence.
  cue I'd like a cup of
  cue I'd like a cup of coff
  cue I'd like a cup of coffee
  yes coffee
  skip toast

step toast
  show Bread that's warm, brown and crisp.
  wait 8s
  cue tuh
  cue toe
  cue toast
