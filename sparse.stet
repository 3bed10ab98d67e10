// Assembles sparse systems of equations inside the caller's arrays, and solves them.
//
// The library exports `assemble`, `solve`, the sizes of its work and `explain`, from the three
// modules below. Each has its claims at its top. hosts/cpp/sparse.hpp wraps them for C++.

pub module

import ./src/assembly
import ./src/problem
import ./src/solver
