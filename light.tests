fn day(outdoors: Int, sunshine: Int) -> Weather { Weather { outdoors, shed: 170, sunshine } }

expect food_made(25_000, 25_000, day(100, 280)) == 500
expect food_made(25_000, 75_000, day(100, 280)) == 250
expect food_made(25_000, 25_000, day(1, 0)) == 150
expect food_made(25_000, 25_000, day(0, 280)) == 0
expect food_made(0, 0, day(100, 280)) == 0
