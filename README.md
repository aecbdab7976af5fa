# completeness
A Stet package that tracks which slices of a dataset have fully arrived, and works out which filtered, joined or grouped results can already be trusted as complete.
