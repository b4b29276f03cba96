# Both farmers run this one tree.
fallback
  sequence: fight the fire
    while knows of the fire
    do walk to the barn
    do beat the flames

  sequence: have lunch
    if hungry
    do walk to the inn
    do eat

  sequence: tend the field
    while working hours
    do walk to the field
    fallback
      sequence: water the crops
        if crops are dry
        if bucket is free
        do water
      do weed

  sequence: end the day
    do walk home
    do rest
