// Lengths as a sentence gives them, in millimeters and with no trailing zeros.
import ./geometry { Millimeters }

pub fn mm(microns: Int) -> Text { Millimeters.units(microns).text().without_trailing_zeros() }

pub fn size(width: Int, height: Int) -> Text { "{mm(width)} x {mm(height)} mm" }
