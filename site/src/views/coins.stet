// Pictures of the coins. A coin's metal comes from its class, in style.css.
import ../rules/mint { Kind }
import ./camera { Disk, Pose }

// The page draws this once, for every coin's face to use.
pub view Sheen() {
  <svg class="definitions" aria-hidden="true">
    <linearGradient id="sheen" x1="0" y1="0" x2="1" y2="1">
      <stop offset="0.1" stop-color="#fff" stop-opacity="0.7"/>
      <stop offset="0.45" stop-color="#fff" stop-opacity="0"/>
      <stop offset="0.62" stop-color="#fff" stop-opacity="0.25"/>
      <stop offset="0.7" stop-color="#000" stop-opacity="0.05"/>
      <stop offset="1" stop-color="#000" stop-opacity="0.35"/>
    </linearGradient>
  </svg>
}

// A face of radius 1.
view Face(kind: Kind) {
  <g transform="scale(0.02)">
    <circle class="metal" r="50"/>
    <circle class="engraved" r="43"/>
    <circle class="engraved beads" r="36" pathLength="28"/>
    <text class="initial" y="15">{kind.label[..1]}</text>
    <circle fill="url(#sheen)" r="50"/>
  </g>
}

// A coin seen face on. With `is_to_scale`, only the largest fills the picture.
pub view Token(kind: Kind, is_to_scale: Bool = false) {
  live room = if is_to_scale { F64(Kind.thaler.radius_mm) / F64(kind.radius_mm) } else { 1.0 }

  <svg
    class="token {kind.name}"
    viewBox="{-@room} {-@room} {2.0 * @room} {2.0 * @room}"
    aria-hidden="true"
  >
    <Face kind={kind}/>
  </svg>
}

pub view Shadow(pose: Pose) {
  <circle class="shadow" r="1" transform={pose.shadow.transform()}/>
}

// The edge is a few disks, stacked behind the face.
pub view Solid(kind: Kind, pose: Pose, ...g) {
  <g class="coin {kind.name}" ...>
    for layer in reverse 0..4 {
      disk = Disk { ..pose.face, middle: pose.face.middle + pose.depth * (F64(layer) / 3.0) }
      <circle class="edge" r="1" transform={disk.transform()}/>
    }
    <g class="face" transform={pose.face.transform()}>
      <Face kind={kind}/>
      <circle r="1" fill="#000" opacity={(0.24 - 0.45 * pose.light).clamp(0.0, 0.5)}/>
      <circle r="1" fill="#fff" opacity={((pose.light - 0.88) * 4.0).clamp(0.0, 0.5)}/>
    </g>
  </g>
}
