08:00 Marta starts walking to the bakery.
08:00 Tom starts walking to the field.
08:00 Ines starts walking to the field.
08:10 Marta starts buying flour.
08:30 Marta pays the miller for a sack.
08:30 Marta starts kneading.
08:50 Tom takes the bucket.
08:50 Tom starts watering the crops.
08:50 Ines starts weeding.
09:00 The barn catches fire!
09:00 Marta stops kneading.
09:00 Marta starts running to the barn.
09:00 Marta starts shouting for help.
        | walk to the barn, to fight the fire
        |   because "knows of the fire" was true
        |   couldn't douse the barn: "bucket is free" was false
        | shout for help, to fight the fire
        |   because "knows of the fire" was true
        | set aside: make bread, from line 25
09:20 Marta starts beating the flames.
09:20 The shouting reaches the field.
09:20 Tom stops watering the crops.
09:20 Tom gives up the bucket.
09:20 Tom starts running to the barn.
09:20 Ines stops weeding.
09:20 Ines starts running to the barn.
09:30 Marta stops beating the flames.
09:30 Marta takes the bucket.
09:30 Marta starts carrying water.
        | shout for help, to fight the fire
        |   because "knows of the fire" was true
        | carry water, to douse the barn, to fight the fire
        |   because "knows of the fire" was true, "bucket is free" was true
        | set aside: make bread, from line 25
09:40 Tom starts beating the flames.
09:40 Ines starts beating the flames.
09:50 Marta throws a bucketful on the barn.
10:10 Marta throws a bucketful on the barn.
10:20 The fire is out.
10:30 Marta stops carrying water.
10:30 Marta gives up the bucket.
10:30 Marta stops shouting for help.
10:30 Marta starts walking to the bakery.
        | walk to the bakery, to run the bakery
        |   because "working hours" was true
        |   couldn't fight the fire: "knows of the fire" was false
        |   couldn't have lunch: "hungry" was false
        | set aside: make bread, from line 25
10:30 Tom stops beating the flames.
10:30 Tom starts walking to the field.
10:30 Ines starts walking to the field.
10:40 Marta starts kneading.
10:50 Tom takes the bucket.
10:50 Tom starts watering the crops.
10:50 Ines starts weeding.
11:40 Marta starts baking.
12:10 Tom gives up the bucket.
12:20 Marta takes a dozen loaves out of the oven.
12:20 Tom starts weeding.
12:30 Marta starts walking to the inn.
12:30 Tom stops weeding.
12:30 Tom starts walking to the inn.
12:30 Ines stops weeding.
12:30 Ines starts walking to the inn.
12:40 Tom starts eating.
12:40 Ines starts eating.
13:00 Marta starts eating.
13:20 Tom starts walking to the field.
13:20 Ines starts walking to the field.
13:30 Tom starts weeding.
13:30 Ines starts weeding.
13:40 Marta starts walking to the bakery.
14:10 Marta starts buying flour.
14:30 Marta pays the miller for a sack.
14:30 Marta starts kneading.
15:30 Marta starts baking.
16:10 Marta takes a dozen loaves out of the oven.
16:20 Marta starts buying flour.
16:30 Marta stops buying flour.
16:30 Marta starts walking home.
        | walk home, to end the day
        |   couldn't fight the fire: "knows of the fire" was false
        |   couldn't have lunch: "hungry" was false
        |   couldn't run the bakery: "working hours" was false
16:30 Tom stops weeding.
16:30 Tom starts walking home.
16:30 Ines stops weeding.
16:30 Ines starts walking home.
16:40 Marta starts resting.
17:20 Tom starts resting.
17:20 Ines starts resting.
18:00 Night falls.
18:00 Marta stops resting.
18:00 Tom stops resting.
18:00 Ines stops resting.
