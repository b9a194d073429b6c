# The primary crashes while a checkpoint is on its way, and later its successor is cut off.
1s   divert 7 4d         # acknowledged before the crash
2.5s divert 20 2d        # these two are in the checkpoint that's torn
3s   visit 41
3s   crash mid-copy 20s
15s  visit 7
30s  cut primary 10s     # it goes on deciding, but can release nothing
31s  visit 20
