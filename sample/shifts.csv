lake,month,day_type,shift,start,end,probability
Mirror Lake,5,,AM,06:00,13:00,0.4
Mirror Lake,5,,PM,13:00,20:00,0.6
Mirror Lake,6,,AM,05:00,13:00,0.4
Mirror Lake,6,,PM,13:00,21:00,0.6
Otter Pond,,,AM,07:00,13:00,0.5
Otter Pond,,,PM,13:00,19:00,0.5
