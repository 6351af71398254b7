tree,clone,x,y,status
A1,Gran,0,0,dead
A2,Gran,6,0,alive
A3,Foss,12,0,alive
A4,Brekke,18,0,alive
B1,Eide,0,6,alive
B2,Gran,6,6,alive
B3,Brekke,12,6,alive
B4,Brekke,18,6,remove
C1,Eide,0,12,alive
C2,Brekke,6,12,alive
C3,Aspa,12,12,alive
C4,Brekke,18,12,alive
