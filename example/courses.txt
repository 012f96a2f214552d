# Snow courses
07M12  median   04-01       300 mm
07M12  current  2027-04-01  350 mm
08M07  median   04-01       200 mm
08M07  current  2027-03-27  190 mm
08S01  median   04-01         0 mm
08S01  current  2027-04-01   12 mm
