// The snare drum itself, which never changes.
import ../rules/coin { drum_radius }
import ./camera { center, squash }

const head = F64(drum_radius) / 1000.0 * camera.units_per_mm
const hoop = head + 15.0
const shell_depth = 98.0

// The front of a cylinder, between two depths below the head.
fn band(radius: F64, top: F64, bottom: F64) -> Text {
  arc = "A {radius} {radius * squash} 0 0"
  "M {-radius} {top} {arc} 0 {radius} {top} V {bottom} {arc} 1 {-radius} {bottom} Z"
}

pub view Snare() {
  <svg
    class="snare"
    viewBox="{-center.x} {-center.y} {camera.width} {camera.height}"
    aria-hidden="true"
  >
    <Finishes/>
    <path fill="url(#lacquer)" d={band(hoop - 7.0, 0.0, shell_depth)}/>
    <path fill="#000" opacity="0.35" d={band(hoop - 7.0, 0.0, 24.0)}/>
    <path fill="url(#brass)" d={band(hoop, shell_depth - 6.0, shell_depth + 9.0)}/>
    for degrees in [-72, -44, -15, 15, 44, 72] { <Lug angle={F64(degrees).to_radians()}/> }
    <path fill="url(#brass)" d={band(hoop, -6.0, 13.0)}/>
    <ellipse
      fill="url(#brass)"
      stroke="#fff1c9"
      stroke-opacity="0.6"
      cy="-6"
      rx={hoop}
      ry={hoop * squash}
    />
    <ellipse fill="#4d3512" cy="-6" rx={head + 5.0} ry={(head + 5.0) * squash}/>
    <g transform="scale(1 {squash})">
      <circle fill="url(#skin)" cy="-3" r={head + 2.0}/>
      for ring in 1..=4 { <circle class="contour" r={head * F64(ring) / 5.0}/> }
      <text class="maker" y={-head * 0.84}>"VIENNA CALFSKIN"</text>
    </g>
  </svg>
}

view Lug(angle: F64) {
  <g transform="translate({hoop * angle.sin()} {hoop * squash * angle.cos()}) scale({0.45 + 0.55 * angle.cos()} 1)">
    <rect fill="#000" opacity="0.35" x="-5" y="36" width="19" height="42" rx="9"/>
    <rect fill="url(#rod)" x="-2.5" y="8" width="5" height={shell_depth - 8.0}/>
    <rect fill="url(#rod)" x="-9" y="32" width="18" height="42" rx="9"/>
  </g>
}

view Finishes() {
  <defs>
    <radialGradient id="skin" fx="0.47" fy="0.43">
      <stop offset="0" stop-color="#cdbb98"/>
      <stop offset="0.35" stop-color="#e4d6b8"/>
      <stop offset="0.8" stop-color="#f8f0dc"/>
      <stop offset="0.96" stop-color="#f1e6cc"/>
      <stop offset="1" stop-color="#c4b18a"/>
    </radialGradient>
    <linearGradient id="lacquer">
      <stop offset="0" stop-color="#26060b"/>
      <stop offset="0.2" stop-color="#8d1a28"/>
      <stop offset="0.29" stop-color="#d0525a"/>
      <stop offset="0.38" stop-color="#8d1a28"/>
      <stop offset="0.8" stop-color="#530d17"/>
      <stop offset="1" stop-color="#1d0508"/>
    </linearGradient>
    <linearGradient id="brass">
      <stop offset="0" stop-color="#5d4115"/>
      <stop offset="0.15" stop-color="#c39842"/>
      <stop offset="0.29" stop-color="#ffedb8"/>
      <stop offset="0.45" stop-color="#b98c38"/>
      <stop offset="0.75" stop-color="#dfb963"/>
      <stop offset="1" stop-color="#4d3512"/>
    </linearGradient>
    <linearGradient id="rod">
      <stop offset="0" stop-color="#8a6524"/>
      <stop offset="0.35" stop-color="#ffedb8"/>
      <stop offset="1" stop-color="#5d4115"/>
    </linearGradient>
  </defs>
}
