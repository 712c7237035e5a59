# "And" distributes over "or". The second case is continued below.

                 P & (Q | R)
                 ----------- &E
                      P          [Q]^1
                      ---------------- &I
P & (Q | R)                P & Q
----------- &E       ----------------- |I
   Q | R             (P & Q) | (P & R)      (P & Q) | (P & R) @second
   ------------------------------------------------------------------ |E^1,2
                         (P & Q) | (P & R)

P & (Q | R)
----------- &E
     P           [R]^2
     ----------------- &I
           P & R
     ----------------- |I
     (P & Q) | (P & R) @second
