# The first step reaches into another branch, and the second affirms the consequent.

        Q
    ---------- ->I^1
      P -> Q               [Q]^1
    ------------------------------ ->E
                  P
