tree,clone,x,y,status
A1,Aspa,0,0,alive
A2,Brekke,6,0,remove
A3,Dal,12,0,alive
A4,Eide,18,0,remove
A5,Foss,24,0,alive
B1,Eide,0,6,alive
B2,Foss,6,6,alive
B3,Gran,12,6,alive
B4,Aspa,18,6,alive
B5,Dal,24,6,alive
C1,Dal,0,12,alive
C2,Haug,6,12,alive
C3,Brekke,12,12,dead
C4,Foss,18,12,remove
C5,Gran,24,12,alive
