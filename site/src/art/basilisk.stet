// The customer.
import ../rules/fittings { Fitting }
import ../rules/geometry { direction }
import ../rules/shop { Basilisk, gaze_degrees }
import ./sunglasses { Sunglasses }
import ./svg

const coils = "M-14 0C-32 0 -20 36 -38 36C-58 36 -36 -32 -56 -32C-72 -32 -69 -12 -69 4"

// The basilisk from above, with the start of its gaze marked on the floor.
pub view Overhead(basilisk: Basilisk, pair: Fitting, is_staring: Bool) {
  <g class="basilisk" transform={svg.placed(basilisk.eye, basilisk.heading)}>
    if not is_staring {
      for radius in [56, 72, 88] { <path class="wedge" d={wedge(F64(radius))}/> }
      <path class="wedge-edges" d={wedge_edges(88.0)}/>
    }
    <Body pair={pair} is_staring={is_staring}/>
  </g>
}

// The basilisk as a mirror shows it.
pub view Ghost(image: Basilisk, pair: Fitting, bounces: Int) {
  <g class="phantom" transform={svg.placed(image.eye, image.heading)}>
    <g transform={if bounces % 2 == 1 { some("scale(1,-1)") } else { none }}>
      <Body pair={pair} is_staring={false}/>
    </g>
  </g>
}

view Body(pair: Fitting, is_staring: Bool) {
  <path class="coil-edge" d={coils}/>
  <path class="coil" d={coils}/>
  <path class="tail" d="M-78.5 3Q-79 28 -64 46Q-66 26 -59.5 3"/>
  <path class="spots" d={coils}/>
  <g transform="rotate(-90) scale(0.36)">
    <Head/>
    if not is_staring { <Sunglasses pair={pair}/> }
  </g>
}

fn wedge_edges(radius: F64) -> Text {
  end = direction(gaze_degrees / 2.0) * radius
  "M{end.x} {end.y}L0 0L{end.x} {-end.y}"
}

fn wedge(radius: F64) -> Text {
  end = direction(gaze_degrees / 2.0) * radius
  "{wedge_edges(radius)}A{radius} {radius} 0 0 1 {end.x} {end.y}"
}

// The eyes are level with the origin, and the snout points down.
view Head() {
  <path class="tongue" d="M0 62v20l-8 12m8 -12l8 12"/>
  <path
    class="frill"
    d="M-50 -34L-86 -40L-74 -18L-94 -4L-74 6L-84 28L-50 26H50L84 28L74 6L94 -4L74 -18L86 -40L50 -34z"
  />
  <path
    class="scales"
    d="M0 -52C44 -52 70 -30 70 0C70 30 40 70 0 70C-40 70 -70 30 -70 0C-70 -30 -44 -52 0 -52z"
  />
  <path class="crown" d="M-26 -44L-33 -78L-14 -63L0 -86L14 -63L33 -78L26 -44Q0 -37 -26 -44z"/>
  <path class="fangs" d="M-24 51l5 14l6 -11zM24 51l-5 14l-6 -11z"/>
  <path class="features" d="M-38 43Q0 66 38 43M-10 35l3 3M10 35l-3 3"/>
  for x in [-32, 32] {
    <ellipse class="eye" cx={x} rx="16" ry="14"/>
    <ellipse class="pupil" cx={x} rx="3.5" ry="12"/>
  }
}

// The basilisk's face. Its glasses slide down its snout as `slip` goes from 0 to 1.
pub view Portrait(pair: Fitting, slip: F64, is_staring: Bool) {
  <svg class="portrait" class.staring={is_staring} viewBox="-100 -92 200 192" aria-hidden="true">
    <Head/>
    <g class="glasses" style.translate="0 {if is_staring { -46.0 } else { slip * 17.0 }}px">
      <Sunglasses pair={pair}/>
    </g>
  </svg>
}
