// The row of a saved table that's used as a set, so that only its keys matter.

pub data Nothing {}
