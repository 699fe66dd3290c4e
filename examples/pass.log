20s    acquire.point
34s    rise
55s    acquire.lock
1m10s  science.begin
4m25s  science.stop
4m30s  health.begin
7m32s  health.stop
8m34s  set
