Arrivals on 2027-01-07
Slot   Flight  Airline  Scheduled  Rationed  Delay
08:00  A1      A        08:00      08:00         0  landed
08:20  B1      B        08:00      08:20        20  landed
08:40  A4      A        08:00      10:00        40  landed
09:00  A3      A        08:00      09:20        60
09:10  -       B                                    empty, as B2 is canceled
09:30  A2      A        08:00      08:40        90
09:40  B3      B        08:00      09:40       100  airborne

Moves: none

Changes at 08:30
Flight  Airline  From   To
A4      A        10:00  08:40
A3      A        09:20  09:00
A2      A        08:40  09:30

Moves at 08:30
Canceled  Flight  From   To     Why
B2        A3      09:10  09:00  B can't use it

Changes at 08:45: none

Moves at 08:45: none

Delay by airline, in minutes
Airline  Landing  Canceled  Saved  Delay  Share
A              4         0     50    190  61.3%
B              2         1      0    120  38.7%
