old_code,new_code
15.8,10.7
52.6,47.9
52.7,47.9
52.7,95.2
99.0,99.0
