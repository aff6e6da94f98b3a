Local 101M reaches Yamate at 08:28:50, 230 s late
  230 s from a door fault on Local 101M
Express 1M reaches Yamate at 08:20:00, on time
Branch 501D reaches Okuyu at 09:05:40, 40 s late
  40 s from a door fault on Local 101M
    then at Yamate, Branch 501D waits for passengers from Local 101M
Branch 502D reaches Yamate at 09:07:10, 130 s late
  130 s from a door fault on Local 101M
    then at Yamate, Branch 501D waits for passengers from Local 101M
    then at Tanigawa, Branch 502D waits for Branch 501D to clear the single track
Branch 503D reaches Tanigawa at 09:29:50, 50 s late
  50 s from a door fault on Local 101M
    then at Yamate, Branch 501D waits for passengers from Local 101M
    then at Tanigawa, Branch 502D waits for Branch 501D to clear the single track
    then at Yamate, Branch 503D waits for the carriages of Branch 502D
Local 104M reaches Sakuradai at 09:23:00, 60 s late
  60 s from a door fault on Local 101M
    then at Yamate, Branch 501D waits for passengers from Local 101M
    then at Tanigawa, Branch 502D waits for Branch 501D to clear the single track
    then at Yamate, Local 104M waits for passengers from Branch 502D

Express 1M will now overtake Local 101M at Sakuradai.
Branch 501D is held 170 s for Local 101M.
Local 104M is held 130 s for Branch 502D.
