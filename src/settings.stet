// How many pixels one meter of finger travel is worth. 4_000 is four pixels for each millimeter.
pub type PixelsPerMeter = Int where 0 <= it <= 1_000_000_000

pub data Settings { pointer_gain: PixelsPerMeter = 4_000 }
