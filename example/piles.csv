name,x,y
W1,0,0
W2,4,0
W3,8,0
W4,0,4
W5,4,4
W6,8,4
E1,60,0
E2,64,0
E3,68,0
E4,60,4
E5,64,4
E6,68,4
