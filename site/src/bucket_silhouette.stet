import ./picture/pails { Pail, rim_width, taper }

// Takes the pointer just where a bucket is painted: its mouth and rim, its side and its foot.
pub view BucketSilhouette(pail: Pail, tipping: F64, nearness: Int) {
  live pose = pail.pose(tipping)

  (top, bottom) = (pail.radius, taper * pail.radius)

  <svg aria-hidden="true" style.z-index="{nearness}">
    <g transform="translate(0 {-@pose.lift}) rotate({@pose.radians.to_degrees()})" stroke-width="0">
      <ellipse cy={-pail.height} rx={top} ry={top * pail.flatness} stroke-width={rim_width * top}/>
      <polygon points="{-top},{-pail.height} {top},{-pail.height} {bottom},0 {-bottom},0"/>
      <ellipse rx={bottom} ry={bottom * pail.flatness}/>
    </g>
  </svg>
}
