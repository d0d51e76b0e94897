# The scorers work apart, and B takes the wide for a single.
disconnect B
A records 1: 0 4 wd out:Root 2 0 6
B records 1: 0 4 1 out:Root 2 0
connect B
settle
show B

# Both correct it before hearing from the other, while the scoreboard is down.
crash C
A undoes B3
B undoes B3: wd
B records 7: 6
restart C
settle
show C
