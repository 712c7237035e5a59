# prooftree

Checks natural deduction proofs that are typed as trees, against rules that you supply.
