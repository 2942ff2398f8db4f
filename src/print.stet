import ./paint { Inks }
import ./shape { picture_width }

// How the pictures are printed. `width` is one picture's.
pub data Print { width: Millimeters, inks: Inks }

// How long a picture unit is on paper.
pub fn Print.unit_mm(self) -> F64 { F64(@width) / F64(picture_width) }

pub type Millimeters = Int where it >= 1
