1000.0 ms  100  3 late by up to 3.1 ms (sender), wire idle
1500.0 ms  100  1 late by up to 3.7 ms (congestion), wire 100% busy, most of all with 050
1501.0 ms  200  1 late by up to 2.9 ms (congestion), wire 100% busy, most of all with 050
1981.0 ms  200  2 lost (sender), wire 6% busy, most of all with 100
2995.0 ms  300  restarted after 217.0 ms, wire 5% busy, most of all with 100
4109.1 ms  400  drifted from 20.00 to 20.40 ms, wire 7% busy, most of all with 100

050   20 frames, no stable period
100  500 frames, every 10.00 ms
200  248 frames, every 20.00 ms
300  479 frames, every 10.00 ms
400  249 frames, every 20.40 ms
