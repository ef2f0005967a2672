# checked against the picture
6 at 35.3
7-9 cut
10 at 00:00:38,900
