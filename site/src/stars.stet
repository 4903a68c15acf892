import ./rating { most_stars }

pub view Stars(count: Int) {
  <span class="rating" role="img" aria-label="{count} of {most_stars} stars">
    for star in 1..=most_stars {
      if star <= count { <span class="earned">"★"</span> } else { "☆" }
    }
  </span>
}
