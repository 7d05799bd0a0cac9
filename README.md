# Proof Step Nesting

A logic puzzle for the terminal. Order the statements of a short proof, and nest them under assumptions, until every one follows from what it can see.
