rate 29.97df
# edit  reel  in           out          transition from the shot before
001     A001  22:14:55;00  22:15:05;00
002     A002  23:59:58;00  00:00:06;00  dissolve 24
003     A001  22:30:00;05  22:30:04;00  dissolve 30 end
004     B007  01:00:00;00  01:00:02;00  cut
