// The drawing of the tower and its antennas from the side. It goes inside an <svg>.
import ../rules/geometry { Solid }
import ../rules/plan { Id }
import ../rules/tower { Leg }
import ../wording
import ./camera { Camera, side_height }
import ./captions { Caption, captions }
import ./lattice { Backdrop, Lattice }
import ./scene { Piece, Scene }

// No name on the left is put below `left_end`.
pub view Elevation(camera: Camera, scene: Scene, left_end: F64 = side_height, on.press: Id) {
  live far_to_near =
    scene.pieces.sorted_by(piece => camera.nearness(piece.footprint.pivot).ordered_bits())
  live names = captions(camera, scene.pieces, left_end: left_end)

  <Backdrop camera={camera}/>
  for caption in @names key caption.piece.id { <Leader camera={camera} caption={caption}/> }
  for piece in @far_to_near if not is_in_front(camera, piece) {
    <SidePiece camera={camera} piece={piece} on.pointerdown={on.press(piece.id)}/>
  }
  <Lattice camera={camera}/>
  for leg in camera.tower.legs() { <LegLetter camera={camera} leg={leg}/> }
  for (piece, is_blocked) in scene.beams() key piece.id {
    <path class="beam" class.blocked={is_blocked} d={silhouette(camera, piece.footprint.beam)}/>
  }
  for piece in @far_to_near if is_in_front(camera, piece) {
    <SidePiece camera={camera} piece={piece} on.pointerdown={on.press(piece.id)}/>
  }

  // The names come last, so that nothing covers them.
  for caption in @names key caption.piece.id {
    <Name caption={caption} on.pointerdown={on.press(caption.piece.id)}/>
  }
}

// The selected antenna is always in front, so that it can be taken hold of.
fn is_in_front(camera: Camera, piece: Piece) -> Bool {
  piece.is_selected or camera.nearness(piece.footprint.pivot) > 0.0
}

fn silhouette(camera: Camera, solid: Solid) -> Text {
  xs = solid.outline.map(corner => camera.x(corner))
  var left = xs[0], right = xs[0]
  for x in xs { (left, right) = (min(left, x), max(right, x)) }
  (top, bottom) = (camera.y(solid.top), camera.y(solid.bottom))
  "M{left.to_fixed(1)} {top.to_fixed(1)}H{right.to_fixed(1)}V{bottom.to_fixed(1)}H{left.to_fixed(1)}Z"
}

view SidePiece(camera: Camera, piece: Piece, ...g) {
  (leg, arm) = (piece.mount.leg, piece.footprint.arm)
  (x, y) = (camera.x(piece.footprint.pivot), camera.y(piece.height()))

  <g
    class="piece {piece.antenna.status.name}"
    class.selected={piece.is_selected}
    class.in-the-way={piece.is_in_the_way}
    data-id={piece.id}
    ...
  >
    <circle class="grip" cx={x} cy={y} r="22"/>
    <path class="bracket" d="M{camera.on_leg(leg, arm.bottom)}L{camera.on_leg(leg, arm.top)}"/>
    <path class="arm" d="M{camera.on_leg(leg, piece.height())}H{x.to_fixed(1)}"/>
    if piece.antenna.body is :dish(_) {
      <Drum camera={camera} piece={piece}/>
    } else {
      <path class="shell-part" d={silhouette(camera, piece.footprint.body)}/>
    }
  </g>
}

// A dish is a drum, whose back and face are ellipses that narrow as it turns side on.
view Drum(camera: Camera, piece: Piece) {
  y = camera.y(piece.height())
  radius = camera.y(piece.footprint.body.bottom) - y
  facing = (F64(piece.antenna.bearing) - camera.standpoint()).to_radians().cos()
  (back, face) = (camera.x(piece.footprint.pivot), camera.x(piece.footprint.face))
  (left, right, across) = (min(back, face), max(back, face), max(radius * facing.abs(), 0.5))

  <path
    class="shell-part"
    d="M{left} {y - radius}H{right}A{across} {radius} 0 0 1 {right} {y + radius}H{left}A{across} {radius} 0 0 1 {left} {y - radius}Z"
  />
  if facing > 0.0 {
    <ellipse class="radome" cx={face} cy={y} rx={across} ry={radius}/>
  } else {
    <ellipse class="shell-part" cx={back} cy={y} rx={across} ry={radius}/>
    <ellipse class="hub" cx={back} cy={y} rx={across / 4.0} ry={radius / 4.0}/>
  }
}

// The letters go at the foot of the view, where the legs are furthest apart.
view LegLetter(camera: Camera, leg: Leg) {
  y = min(side_height - 14.0, camera.y(0.0) + 14.0)
  x = camera.x(camera.tower.leg_at(leg, camera.height_at(y)))

  <g class="leg-letter"><circle cx={x} cy={y} r="9"/><text x={x} y={y}>{leg.letter}</text></g>
}

// The dotted line from a name to its antenna.
view Leader(camera: Camera, caption: Caption) {
  piece = caption.piece

  <line
    class="leader"
    class.selected={piece.is_selected}
    x1={caption.x + if caption.is_left { 5.0 } else { -5.0 }}
    y1={caption.y}
    x2={camera.x(piece.footprint.pivot)}
    y2={camera.y(piece.height())}
  />
}

view Name(caption: Caption, ...g) {
  Caption { piece, name, x, y, .. } = caption

  <g
    class="caption {piece.antenna.status.name}"
    class.selected={piece.is_selected}
    class.left={caption.is_left}
    ...
  >
    <text class="name" x={x} y={y - 2.0} textLength={name.width} lengthAdjust="spacingAndGlyphs">
      {name.text}
    </text>
    <text x={x} y={y + 11.0}>
      "{piece.mount.leg.letter} · {wording.metres(piece.mount.height)} · {wording.degrees(piece.antenna.bearing)}"
    </text>
  </g>
}
