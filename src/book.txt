Swap the halves
Pick a line up with Space, and carry it below the lines that it needs.
given P ∧ Q
P
Q
Q ∧ P

Dominoes
An "if" gives its right side only once you have its left.
given P ∧ Q
given P → R
given (R ∧ Q) → S
P
R
Q
R ∧ Q
S

A first box
Press a to assume P, and → to put each line after it into its box.
given P → Q
given Q → R
| assume P
| Q
| R
P → R

Looking out
A line in a box can see the lines above the box, but nothing sees in.
given P ∧ Q
given Q → S
Q
S
| assume R
| R ∧ S
R → (R ∧ S)

Modus tollens
To show that something is false, assume it and reach ⊥, a contradiction.
given P → Q
given ¬Q
| assume P
| Q
| ⊥
¬P

A box in a box
Two "if"s take two assumptions. The inner box has to end first.
given (P ∧ Q) → R
| assume P
| | assume Q
| | P ∧ Q
| | R
| Q → R
P → (Q → R)

Either way
To use an "or", open a box for each side, and end both with the same line.
given P ∨ Q
| assume P
| Q ∨ P
| assume Q
| Q ∨ P
Q ∨ P

Neighbors
Boxes that stand side by side can't see into each other.
given P → (Q ∧ R)
| assume P
| Q ∧ R
| Q
P → Q
| assume P
| Q ∧ R
| R
P → R
(P → Q) ∧ (P → R)

Out of nothing
There are no premises here, so everything starts from an assumption.
| assume P
| | assume Q
| | P
| Q → P
P → (Q → P)

Contraposition
Work back from the goal: what does its box assume, and how does it end?
given P → Q
| assume ¬Q
| | assume P
| | Q
| | ⊥
| ¬P
¬Q → ¬P

One door is locked
Anything follows from ⊥, but only where the ⊥ can be seen.
given P ∨ Q
given ¬P
| assume P
| ⊥
| Q
| assume Q
Q

The dilemma
What you learn in one case is no use in the other.
given P ∨ Q
given P → R
given Q → S
| assume P
| R
| R ∨ S
| assume Q
| S
| R ∨ S
R ∨ S

Suppose not
To show P by contradiction, assume ¬P and reach ⊥.
given ¬P → ¬Q
| assume Q
| | assume ¬P
| | ¬Q
| | ⊥
| P
Q → P

Neither one
Each box needs a contradiction of its own.
given ¬(P ∨ Q)
| assume P
| P ∨ Q
| ⊥
¬P
| assume Q
| P ∨ Q
| ⊥
¬Q
¬P ∧ ¬Q

Three deep
The innermost line can see all three assumptions.
| assume P → (Q → R)
| | assume P → Q
| | | assume P
| | | Q
| | | Q → R
| | | R
| | P → R
| (P → Q) → (P → R)
(P → (Q → R)) → ((P → Q) → (P → R))

Distribution
Take out what both cases need before you open either box.
given P ∧ (Q ∨ R)
P
Q ∨ R
| assume Q
| P ∧ Q
| (P ∧ Q) ∨ (P ∧ R)
| assume R
| P ∧ R
| (P ∧ Q) ∨ (P ∧ R)
(P ∧ Q) ∨ (P ∧ R)

Not both
An "or" can be split into cases inside another box.
given ¬P ∨ ¬Q
| assume P ∧ Q
| | assume ¬P
| | P
| | ⊥
| | assume ¬Q
| | Q
| | ⊥
| ⊥
¬(P ∧ Q)

The excluded middle
Deny the goal, and then prove it twice.
| assume ¬(P ∨ ¬P)
| | assume P
| | P ∨ ¬P
| | ⊥
| ¬P
| P ∨ ¬P
| ⊥
¬¬(P ∨ ¬P)
P ∨ ¬P

Peirce's law
If P is false, then P → Q is true, whatever Q is.
| assume (P → Q) → P
| | assume ¬P
| | | assume P
| | | ⊥
| | | Q
| | P → Q
| | P
| | ⊥
| P
((P → Q) → P) → P

Regrouping
One of the cases has two cases of its own.
given (P ∨ Q) ∨ R
| assume P ∨ Q
| | assume P
| | P ∨ (Q ∨ R)
| | assume Q
| | Q ∨ R
| | P ∨ (Q ∨ R)
| P ∨ (Q ∨ R)
| assume R
| Q ∨ R
| P ∨ (Q ∨ R)
P ∨ (Q ∨ R)

De Morgan's last law
Deny the goal. Then P and Q each follow by a contradiction of their own.
given ¬(P ∧ Q)
| assume ¬(¬P ∨ ¬Q)
| | assume ¬P
| | ¬P ∨ ¬Q
| | ⊥
| P
| | assume ¬Q
| | ¬P ∨ ¬Q
| | ⊥
| Q
| P ∧ Q
| ⊥
¬P ∨ ¬Q
