Arrivals on 2027-01-07
Slot   Flight  Airline  Scheduled  Rationed  Delay
08:00  AA1     AA       08:00      08:00         0
08:10  DL2     DL       08:10      08:30         0
08:20  BA1     BA       08:20      08:20         0  airborne
08:30  UA2     UA       08:30      09:00         0
08:40  DL1     DL       08:10      08:40        30
08:50  DL3     DL       08:25      08:50        25
09:00  AA3     AA       08:40      09:10        20
09:05  AA2     AA       08:35      09:05        30
09:10  -       UA                                   empty, as UA1 is canceled

Moves
Canceled  Flight  From   To     Why
UA1       DL2     08:30  08:10  UA can't use it
          UA2     09:00  08:30  UA has first claim
          AA3     09:05  09:00  UA can't use it
          AA2     09:10  09:05  UA can't use it

Delay by airline, in minutes
Airline  Landing  Canceled  Saved  Delay  Share
AA             3         0     10     50  47.6%
BA             1         0      0      0   0.0%
DL             3         0     20     55  52.4%
UA             1         1     30      0   0.0%
