import ./paint { Inks }

// How the pictures are printed. `width` is one picture's.
pub data Print { width: Millimeters, inks: Inks }

pub type Millimeters = Int where it >= 1
