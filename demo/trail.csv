easting,northing,rest_pad,benched
468018,4398038,false,false
468106,4398058,false,false
468154,4398082,false,false
468322,4398114,false,false
468362,4398134,false,false
