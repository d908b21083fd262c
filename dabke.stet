// A book of dabke formations: who holds whose hand on each count of a piece.
