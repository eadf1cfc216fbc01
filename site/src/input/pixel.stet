// A place in the window.
pub data Pixel { x: F64, y: F64 }
