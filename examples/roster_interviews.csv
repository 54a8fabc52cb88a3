consent,size,age[1],school[1],related[2],age[2],school[2]
yes,2,34,,yes,9,yes
no,,,,,,
