// The word in a soil's class, which style.css gives a color.
pub table hue(soil: Str) -> Literal {
  "rock"    => "rock"
  "gravel"  => "gravel"
  "till"    => "till"
  "sand"    => "sand"
  "clay"    => "clay"
  "silt"    => "silt"
  "topsoil" => "topsoil"
  "peat"    => "peat"
  else      => "other"
}
