// The gaze, in a different color after each bounce.
import ../rules/geometry { Point }
import ../rules/light { beams }
import ../rules/near_miss { NearMiss }
import ../rules/reveal { Reveal }
import ../rules/sight { Leg, Sight, SightLine }
import ../rules/verdict { Verdict }
import ./svg

pub view Beams(sight: Sight, shown: Reveal) {
  live all = beams(sight.shop, sight.limit).sorted_by(beam => beam.bounces)

  for i, beam in @all key i {
    if shown.has_begun(beam.bounces) {
      <polygon class="beam wave-{beam.bounces}" points={svg.points(shown.outline(beam))}/>
    }
  }
}

pub view Line(line: SightLine, shown: Reveal, is_bold: Bool = false) {
  <g class="sight-line" class.bold={is_bold}>
    for bounces, path in shown.legs(line) key bounces {
      <g class="wave-{bounces}">
        <polyline class="halo" points={svg.points([path.from, path.to])}/>
        <polyline class="leg" points={svg.points([path.from, path.to])}/>
        if bounces > 0 {
          <circle class="bounce" r="5" transform={svg.placed(path.from)}/>
        }
      </g>
    }
  </g>
}

pub view Evidence(verdict: Verdict) {
  <g class="evidence">
    match verdict {
      :exposed(line) => <Line line={line} shown={Reveal.through(line.bounces())}/>
      :safe(some(miss)) => <MissedLine miss={miss}/>
      :safe(none) => {}
    }
  </g>
}

view MissedLine(miss: NearMiss) {
  if miss.missing_glass is some(gap) {
    <polyline class="missing-glass" points={svg.points([gap.from, gap.to])}/>
  }
  <DeadEnd legs={miss.line.legs} stop={miss.stop}/>
}

pub view DeadEnd(legs: [Leg], stop: Point) {
  for i, leg in legs key i {
    <polyline class="missed" points={svg.points([leg.path.from, leg.path.to])}/>
  }
  <g class="stop" transform={svg.placed(stop)}>
    <circle r="11"/>
    <path d="M-4.5 -4.5l9 9m0 -9l-9 9"/>
  </g>
}
