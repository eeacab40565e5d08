lake,date,shift,time,anglers
Mirror Lake,2026-05-05,AM,07:30,3
Mirror Lake,2026-05-05,AM,11:00,5
Mirror Lake,2026-05-09,PM,14:15,22
Mirror Lake,2026-05-09,PM,17:45,26
Mirror Lake,2026-05-14,PM,15:00,6
Mirror Lake,2026-05-14,PM,18:30,9
Mirror Lake,2026-05-17,AM,06:45,12
Mirror Lake,2026-05-17,AM,10:15,16
Mirror Lake,2026-05-20,PM,13:30,4
Mirror Lake,2026-05-20,PM,17:00,5
Mirror Lake,2026-05-25,PM,15:30,31
Mirror Lake,2026-05-25,PM,19:00,25
Mirror Lake,2026-06-03,PM,14:00,8
Mirror Lake,2026-06-03,PM,18:00,13
Mirror Lake,2026-06-06,AM,06:00,15
Mirror Lake,2026-06-06,AM,10:00,21
Mirror Lake,2026-06-11,AM,08:00,7
Mirror Lake,2026-06-11,AM,12:00,4
Mirror Lake,2026-06-21,AM,07:00,14
Mirror Lake,2026-06-21,AM,11:00,18
Mirror Lake,2026-06-21,PM,15:00,30
Mirror Lake,2026-06-21,PM,19:00,34
Mirror Lake,2026-06-23,PM,16:30,9
Mirror Lake,2026-06-23,PM,20:30,7
Otter Pond,2026-05-23,AM,08:00,6
Otter Pond,2026-05-23,AM,11:00,8
Otter Pond,2026-06-09,PM,14:00,0
Otter Pond,2026-06-09,PM,17:00,3
Otter Pond,2026-06-13,PM,15:00,9
Otter Pond,2026-06-13,PM,18:00,5
Otter Pond,2026-06-18,AM,09:30,2
Otter Pond,2026-06-18,AM,12:30,3
Otter Pond,2026-06-28,AM,07:30,4
Otter Pond,2026-06-28,AM,10:30,6
