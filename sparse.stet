// Assembles sparse systems of equations inside the caller's arrays, and solves them.

import ./src/assembly
import ./src/solver
