rate 29.97df
# reel  in           out
A001    22:14:00;02  22:15:00;02  # no gap here: 22:15:00;00 and ;01 don't exist
A001    22:15:00;02  22:15:05;08
A001    22:30:00;00  22:31:30;00
A002    23:58:00;02  00:03:00;02  # through midnight
