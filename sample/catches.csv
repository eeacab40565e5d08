lake,date,interview,species,kept,released
Mirror Lake,2026-05-05,1,Walleye,2,1
Mirror Lake,2026-05-09,1,Yellow Perch,5,3
Mirror Lake,2026-05-09,3,Walleye,3,2
Mirror Lake,2026-05-14,1,Walleye,1,0
Mirror Lake,2026-05-14,1,Yellow Perch,2,2
Mirror Lake,2026-05-17,1,Walleye,2,3
Mirror Lake,2026-05-17,1,Yellow Perch,6,0
Mirror Lake,2026-05-25,1,Walleye,1,1
Mirror Lake,2026-05-25,2,Yellow Perch,3,4
Mirror Lake,2026-06-03,1,Yellow Perch,3,1
Mirror Lake,2026-06-06,1,Walleye,2,2
Mirror Lake,2026-06-11,1,Walleye,1,2
Mirror Lake,2026-06-21,1,Walleye,1,0
Mirror Lake,2026-06-21,2,Yellow Perch,4,5
Mirror Lake,2026-06-23,1,Yellow Perch,2,0
Otter Pond,2026-05-23,1,Bluegill,4,6
Otter Pond,2026-06-13,1,Bluegill,3,7
Otter Pond,2026-06-28,1,Bluegill,5,2
