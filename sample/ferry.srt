1
00:00:04,000 --> 00:00:07,200
The last ferry left an hour ago.

2
00:00:08,100 --> 00:00:09,300
Then we walk.

3
00:00:14,000 --> 00:00:18,400
Around the whole bay?
In this weather?

4
00:00:19,000 --> 00:00:21,100
Have you got a better idea?

5
00:00:27,500 --> 00:00:31,300
My uncle keeps a boat
behind the cannery.

6
00:00:33,000 --> 00:00:34,600
Does it float?

7
00:00:37,000 --> 00:00:39,500
Who's out there?

8
00:00:40,200 --> 00:00:43,900
It's me, Uncle. We need the boat.

9
00:00:47,000 --> 00:00:48,800
Bring it back dry.

10
00:00:56,000 --> 00:01:00,100
Keep the lighthouse on your left.

11
00:01:06,000 --> 00:01:07,400
Which left?

12
00:01:08,000 --> 00:01:11,600
The one that isn't full of rocks.

13
00:01:20,000 --> 00:01:22,300
<i>I can see the pier!</i>

14
00:01:23,000 --> 00:01:27,500
Next time, we read the timetable.

15
00:01:35,000 --> 00:01:36,800
Next time, you row.
