# Excluded middle is proved once, and then used as a rule.

Lemma LEM: |- A | ~A

                [A]^1
                ------ |I
[~(A | ~A)]^2   A | ~A
---------------------- ~E
         _|_
         --- ~I^1
         ~A
       ------ |I
       A | ~A   [~(A | ~A)]^2
       ---------------------- ~E
                _|_
               ------ RAA^2
               A | ~A

Lemma MT: A -> B, ~B |- ~A

A -> B   [A]^1
-------------- ->E
      B          ~B
      ------------- ~E
           _|_
           --- ~I^1
           ~A

P -> Q & R   ~(Q & R)
--------------------- MT   ------ LEM
         ~P                S | ~S
         ------------------------ &I
              ~P & (S | ~S)
