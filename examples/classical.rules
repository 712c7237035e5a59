# Natural deduction for classical logic. Every letter is a placeholder.

A    B       A & B       A & B
------ &I    ----- &E    ----- &E
A & B          A           B

                                 [A]  [B]
                                  :    :
  A           B         A | B     C    C
----- |I    ----- |I    ---------------- |E
A | B       A | B              C

 [A]
  :
  B           A -> B    A        A    A -> B
------ ->I    ----------- ->E    ----------- ->E
A -> B             B                  B

[A]
 :
_|_       ~A    A       A    ~A
--- ~I    ------- ~E    ------- ~E
~A          _|_           _|_

# Leave out RAA for intuitionistic logic.

           [~A]
            :
_|_        _|_
--- EFQ    --- RAA
 A          A
