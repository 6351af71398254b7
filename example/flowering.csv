clone,start,end
Aspa,2026-05-08,2026-05-20
Brekke,2026-05-10,2026-05-22
Dal,2026-05-06,2026-05-18
Eide,2026-05-12,2026-05-24
Foss,2026-05-09,2026-05-21
Gran,2026-05-14,2026-05-26
Haug,2026-05-25,2026-06-04
