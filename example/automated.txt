# Automated stations
632:CO:SNTL  median      03-30       480 mm
632:CO:SNTL  current     2027-03-30  510 mm
632:CO:SNTL  current     2027-04-01  520 mm
713:CO:SNTL  median      04-01       500 mm
713:CO:SNTL  current     2027-04-01  740 mm
713:CO:SNTL  correction  2027-04-01  470 mm
