[P & Q]^1       [P & Q]^1
--------- &E    --------- &E
    Q               P
    ----------------- &I
          Q & P
      -------------- ->I^1
      P & Q -> Q & P
