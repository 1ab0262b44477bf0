// Three stars, of which `count` are lit.

pub view Stars(count: Int) {
  <span class="stars" role="img" aria-label="{count} of 3 stars">
    for place in 0..3 { <span class.is-lit={place < count}>"★"</span> }
  </span>
}
