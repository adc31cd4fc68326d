import browser
import math { tau }

pub type Pen = CanvasRenderingContext2D

pub fn oval(pen: Pen, x: F64, y: F64, radius_x: F64, radius_y: F64, color: Str) {
  pen.fill_style = color
  pen.begin_path()
  pen.ellipse(x, y, radius_x, radius_y, 0, 0, tau)
  pen.fill()
}

pub fn disc(pen: Pen, x: F64, y: F64, radius: F64, color: Str) {
  oval(pen, x, y, radius, radius, color)
}
