expect distance([1, 2, 3], [3, 5, 9]) == 7_000
expect distance([0, 0, 0], [0.001, 0.001, 0]) == 1
expect distance([-100_000, -100_000, -100_000], [100_000, 100_000, 100_000]) == 346_410_161

expect acceleration([0, 0, 0], [1, 2, 3], [2, 4, 6]) == 0
expect acceleration([0, 0, 0], [1, 2, 3], [5, 8, 6]) == 5_000
expect acceleration([0, 0, 0], [2, 4, 6], [14, 22, 15], 2, 3) == 5_000
