# The most urgent branch comes first.
fallback
  sequence: fight the fire
    while knows of the fire
    parallel race
      fallback
        sequence: douse the barn
          if bucket is free  # Not `while`, since she's about to take it.
          do carry water
        sequence
          do walk to the barn
          do beat the flames
      do shout for help

  sequence: have lunch
    if hungry
    do walk to the inn
    do eat

  sequence: run the bakery
    while working hours    # Outside the job, so closing time only pauses it.
    do walk to the bakery  # Outside too, so she walks back each time.
    job: make bread
      do buy flour
      fallback
        if dough is ready
        do knead dough
      do bake

  sequence: end the day
    do walk home
    do rest
