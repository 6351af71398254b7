clone,start,end
Aspa,2026-05-10,2026-05-20
Brekke,2026-05-10,2026-05-20
Eide,2026-05-10,2026-05-20
Foss,2026-05-10,2026-05-20
Gran,2026-05-10,2026-05-20
