region,year,old_code,count
North,1990,15.8,20
North,1990,52.6,5
North,1990,52.7,10
North,1990,99.0,4
South,1990,15.8,..
South,1990,52.6,x
South,1990,52.7,10
