The hut is about 10 miles from the road, at 7,400 ft. Only 1 in 5 walkers gets
there before 6 in the evening. Expect 40–55°F by day, and nights 20°F colder.
The bunks are 30 x 74 in, which suits anyone up to 5 ft 10 in. Carry a 25-pound
pack at most, with 2 to 3 quarts of water: the spring is 500 yards (460 m) away.
