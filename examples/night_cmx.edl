TITLE: NIGHT
FCM: DROP FRAME
001  A001  V   C      22:14:55;00 22:15:05;00 01:00:00;00 01:00:09;28
001  A002  V   D 024  23:59:58;00 00:00:06;02 01:00:09;28 01:00:18;00
* TO CLIP NAME: 12A-3
002  S014  AA  C      22:14:55;00 22:15:13;02 01:00:00;00 01:00:18;00
003  A001  V   C      22:30:01;00 22:29:59;00 01:00:18;00 01:00:19;00
M2   A001  -060.0     22:30:01;00
004  BL    V   C      00:00:00;00 00:00:02;00 01:00:19;00 01:00:21;00
