porch
+-----------+-----------+-----------+
|                                   |
+-----------+           +-----------+
|3 5         2 6 12 16   13 15      |
+           +           +           +
|           |1 17       |           |
+-----------+           +-----------+

courtyard
+-----------+-----------+-----------+-----------+
|            13 15                  |           |
+-----------+-----------+           +           +
|           |           |           |22 24      |
+           +           +           +           +
|           |7 9 29                 |21 25      |
+           +           +           +           +
|1 5 31                 |            20 26      |
+           +-----------+-----------+-----------+

gallery
+-----------+-----------+-----------+-----------+-----------+
|9 15                   |           |           |           |
+           +           +           +           +           +
|10 14      |7 17 25     18 20 24               |36 38      |
+           +           +-----------+-----------+           +
|           |           |                       |           |
+           +           +           +-----------+           +
|           |            28 * 42     33 41                  |
+-----------+           +-----------+-----------+-----------+
|            2 4 44      1 45 49                            |
+-----------+-----------+           +-----------+-----------+

palace
+-----------+-----------+-----------+-----------+-----------+-----------+
|            26 32       25 33                   35 43                  |
+           +-----------+-----------+           +-----------+           +
|           |11 13                  |           |                       |
+           +           +-----------+           +-----------+           +
|           |                       |           |           |38         |
+-----------+           +-----------+           +           +-----------+
|            7 9 17     |                        48 * 62     51 *       |
+-----------+           +           +-----------+-----------+           +
|5                       19 65 67               |           |52 60      |
+-----------+           +-----------+-----------+           +           +
|                                   |                        53 *       |
+-----------+           +-----------+-----------+-----------+-----------+

labyrinth
+-----------+-----------+-----------+-----------+-----------+-----------+-----------+
|7 29                    9 *                                |            * 75       |
+           +           +-----------+-----------+           +           +           +
|           |           |14 20                   12 22      |           |74         |
+           +-----------+           +-----------+-----------+           +-----------+
|5 *        |                                   |                                   |
+           +-----------+-----------+-----------+-----------+-----------+           +
|           |39 47                                          |                       |
+           +           +-----------+-----------+           +           +           +
|3 *        |           |53 55                  |43         |           |81         |
+           +           +           +-----------+-----------+           +-----------+
|           |           |52 * 58                |                       |           |
+           +           +           +-----------+           +-----------+           +
|                        51 * 95     60 94                   88 92                  |
+           +-----------+-----------+-----------+-----------+-----------+-----------+
