// A trace, with a fan in its own color for each bounce.
import ../rules/fittings { Fitting }
import ../rules/shop { Shop, depth, is_on_floor, width }
import ../rules/trace { fans_along }
import ./basilisk { Ghost }
import ./svg

// The inner picture ends at the walls, and cuts off the lines to an image that's beyond them.
pub view Fans(shop: Shop, route: [Int], pair: Fitting) {
  <svg class="trace" width={width} height={depth}>
    for i, fan in fans_along(shop, route) key i {
      <g class="step wave-{i + 1}" class.earlier={i + 1 < route.size}>
        <polygon class="fan" points={svg.points(fan.corners())}/>
        for side, end in [fan.window.from, fan.window.to] key side {
          <polyline class="back-line" points={svg.points([end, fan.image.eye])}/>
        }
        if is_on_floor(fan.image.eye, 0.0) {
          <Ghost image={fan.image} pair={pair} bounces={i + 1}/>
        }
      </g>
    }
  </svg>
}
