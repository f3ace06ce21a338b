expect distance([1, 2, 3], [3, 5, 9]) == 7_000
expect distance([0, 0, 0], [0.001, 0.001, 0]) == 1
expect distance([-100_000, -100_000, -100_000], [100_000, 100_000, 100_000]) == 346_410_161
