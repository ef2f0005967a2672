# This edit starts 2.5 s later, and has lost the scene with the uncle.
6.5 9.7
10.6 11.8
16.5 20.9
21.5 23.6
30.0 33.8
35.5 37.1
38.5 42.6
48.5 49.9
50.5 54.1
62.5 64.8
65.5 70.0
77.5 79.3
