clone,mother,father
P,,
Q,,
Aspa,P,Q
Brekke,P,
Dal,Q,
Eide,,
Foss,,
Gran,,
