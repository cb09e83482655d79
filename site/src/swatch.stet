import shading { Rgb }

// A little bead, for a line of text.
pub view Swatch(color: Rgb) {
  shown = color.to_srgb() * 255.0

  <i class="swatch" style.background-color="rgb({F64(shown.r)} {F64(shown.g)} {F64(shown.b)})"></i>
}
