import ../rules/score { Points }

pub view Stars(points: Points) {
  live earned = score.stars(points)

  <span class="stars" role="img" aria-label={@earned.with_noun("star")}>
    for star in 0..score.star_points.size { <span class.earned={star < @earned}>"★"</span> }
  </span>
}
