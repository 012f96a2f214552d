# This pillow has failed
713:CO:SNTL  withdrawn  2027-04-01
