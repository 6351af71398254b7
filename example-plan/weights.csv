up_to,weight
6,1
9,0.5
