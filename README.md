# sparse
Assembles and solves sparse systems of equations for a C++ program. SPEC.md says what it has to do.
