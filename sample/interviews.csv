lake,date,shift,interview,anglers,hours,trip
Mirror Lake,2026-05-05,AM,1,2,3,unfinished
Mirror Lake,2026-05-05,AM,2,1,4.5,finished
Mirror Lake,2026-05-09,PM,1,3,2,unfinished
Mirror Lake,2026-05-09,PM,2,2,0.25,unfinished
Mirror Lake,2026-05-09,PM,3,2,5,finished
Mirror Lake,2026-05-14,PM,1,1,2.5,unfinished
Mirror Lake,2026-05-14,PM,2,2,1.5,unfinished
Mirror Lake,2026-05-17,AM,1,4,3,finished
Mirror Lake,2026-05-17,AM,2,1,1,unfinished
Mirror Lake,2026-05-25,PM,1,2,4,finished
Mirror Lake,2026-05-25,PM,2,3,1.75,unfinished
Mirror Lake,2026-06-03,PM,1,2,2,unfinished
Mirror Lake,2026-06-06,AM,1,2,3.5,unfinished
Mirror Lake,2026-06-06,AM,2,1,2,finished
Mirror Lake,2026-06-11,AM,1,1,5,finished
Mirror Lake,2026-06-21,AM,1,2,2.5,unfinished
Mirror Lake,2026-06-21,PM,2,3,3,unfinished
Mirror Lake,2026-06-23,PM,1,2,3,finished
Otter Pond,2026-05-23,AM,1,2,2,unfinished
Otter Pond,2026-06-13,PM,1,3,1.5,unfinished
Otter Pond,2026-06-28,AM,1,1,3,finished
Otter Pond,2026-06-28,AM,2,2,1,unfinished
