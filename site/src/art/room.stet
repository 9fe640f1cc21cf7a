// The shop's floor and furniture, seen from above.
import ../rules/shop { Mirror, Shelf, Shop, depth, shelf_thickness, width }
import ./svg

pub const wall = 14.0

pub view Floor(is_dark: Bool) {
  <defs>
    <pattern id="tiles" width="100" height="100" patternUnits="userSpaceOnUse">
      <rect width="100" height="100" fill="#efe4cd"/>
      <path d="M0 0h50v100h50v-50h-100z" fill="#e7d9bd"/>
    </pattern>
  </defs>
  <rect
    class="wall"
    x={-wall}
    y={-wall}
    width={width + 2.0 * wall}
    height={depth + 2.0 * wall}
    rx={wall}
  />
  <rect class="floor" width={width} height={depth} fill="url(#tiles)"/>
  <rect class="dusk" class.dark={is_dark} width={width} height={depth}/>
  <path class="windows" d="M70 607h220M510 607h220"/>
  <path class="door" d="M350 607h48m4 0h48"/>
}

pub view Furniture(shop: Shop) {
  for i, shelf in shop.shelves key i { <Rack shelf={shelf}/> }
  for i, mirror in shop.mirrors key i { <FittingMirror mirror={mirror}/> }
}

// The silvered side is toward positive y. Only y = 0 stops the gaze, so the solid parts have to be
// thin, or a sight line could run through them.
view FittingMirror(mirror: Mirror) {
  live length = mirror.glass.length()

  <g class="mirror" transform={svg.along(mirror.glass)}>
    <rect class="gleam" width={@length} height="16"/>
    <rect class="gleam" width={@length} height="9"/>
    <rect class="backing" y="-3" width={@length} height="3"/>
    <rect class="glass" width={@length} height="3"/>
    <path class="glint" d="M{@length * 0.15} 1.5h22m7 0h7"/>
  </g>
}

view Rack(shelf: Shelf) {
  live length = shelf.spine.length()
  live pairs = (@length / 30.0).round().to_int_clamped()

  <g class="shelf" transform={svg.along(shelf.spine)}>
    <rect class="wood" y={-shelf_thickness / 2.0} width={@length} height={shelf_thickness} rx="2"/>
    <rect
      class="velvet"
      x="4"
      y={4.0 - shelf_thickness / 2.0}
      width={@length - 8.0}
      height={shelf_thickness - 8.0}
    />
    for i in 0..@pairs {
      <path
        class="stock"
        stroke="hsl({i * 75 + @pairs * 50} 70% 72%)"
        d="M{17 + i * 29} -1h-11a5 6 0 1 0 10 0h2a5 6 0 1 0 10 0z"
      />
    }
  </g>
}
