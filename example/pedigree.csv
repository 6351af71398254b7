clone,mother,father
P1,,
P2,,
Aspa,P1,P2
Brekke,P1,
Dal,,
Eide,,
Foss,,
Gran,,
Haug,,
