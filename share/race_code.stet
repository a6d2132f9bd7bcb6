// A race's code is its id and its invitation, so it has to be hard to guess and easy to read out.

// This leaves out the letters and digits that look alike.
pub const alphabet = "ABCDEFGHJKMNPQRSTUVWXYZ23456789"
pub const length = 8
