// Tracks which slices of a dataset have fully arrived, and works out which results can be trusted.

pub module
