# Naming things at breakfast. Spell each partial cue so that your voice says it well.
step coffee
  show A hot, dark drink, made from beans.
  cue kuh
  cue coff
  cue coffee
  yes toast
  no coffee in a phrase

step coffee in a phrase
  show Finish the sentence.
  cue I'd like a cup of
  cue I'd like a cup of coff
  cue I'd like a cup of coffee
  yes coffee
  skip toast

step toast
  show Bread that's warm, brown and crisp.
  cue tuh
  cue toe
  cue toast
