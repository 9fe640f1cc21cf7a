// The eight pairs of sunglasses. Each is about 130 wide, and centered on the origin.
import ../rules/fittings { Fitting }

// This is the right lens, and the left is its mirror image.
table lens(pair: Fitting) -> Str {
  :rounds   => "M9 0a23 23 0 1 0 46 0a23 23 0 1 0 -46 0z"
  :aviators => "M7 -15Q30 -24 56 -16Q66 0 56 19Q44 31 26 22Q7 8 7 -15z"
  :cat_eyes => "M7 -8Q22 -22 68 -26Q62 22 32 21Q10 20 7 -8z"
  :hearts   => "M33 27C-8 0 8 -34 33 -17C58 -34 74 0 33 27z"
  :shutters => "M6 -20H61V6Q60 22 42 22H24Q8 22 6 6zM6 -10H61M6 0H61M8 11H59"
  :stars    => "M33 -32L44 -15L64 -9L51 7L52 28L33 20L14 28L15 7L2 -9L22 -15z"
  :cinema   => "M6 -19H60V19H6z"
  :goggles  => "M0 -22H44Q66 -22 66 0Q66 24 40 24Q20 24 12 12Q8 6 0 6"
}

table frame_color(pair: Fitting) -> Literal {
  :rounds   => "#f0c75e"
  :aviators => "#d9dee4"
  :cat_eyes => "#b48cff"
  :hearts   => "#ff5d7e"
  :shutters => "#5fe0e8"
  :stars    => "#ffd93b"
  :cinema   => "#ffffff"
  :goggles  => "#ff9040"
}

pub view Sunglasses(pair: Fitting) {
  <g fill="#171425" stroke={frame_color(pair)} stroke-width="5" stroke-linejoin="round">
    if pair != :goggles {
      <path d="M-70 -9H-10Q0 -15 10 -9H70" fill="none" stroke-linecap="round"/>
    }
    <path d={lens(pair)} fill={if pair == :cinema { "#168fb5" }}/>
    <path d={lens(pair)} fill={if pair == :cinema { "#c4293d" }} transform="scale(-1 1)"/>
  </g>
}
