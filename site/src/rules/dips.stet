// Finds the dips in a walkway or a flat.
