region,old_code,new_code,count
North,15.8,10.7,12
North,52.7,47.9,9
North,52.7,95.2,3
South,52.7,47.9,1
South,52.7,95.2,3
South,52.6,47.9,10
