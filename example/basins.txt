Animas = 07M12 632:CO:SNTL 713:CO:SNTL
Dolores = 713:CO:SNTL 08M07
Gila = 08S01
