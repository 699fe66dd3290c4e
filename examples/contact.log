34s    rise
1m     science.begin
4m10s  science.stop
