// The second canvas, which turns with the wheel, and a key to the lines on both.

pub view ClayView(id: Literal = "clay") {
  <figure>
    <div class="frame">
      <canvas id={id} role="img" aria-label="The tracks on the clay"></canvas>
    </div>
    <figcaption>
      <p>"The same rolls, as seen by riding on the wheel"</p>
      <ul>
        <li><span class="line rolled"></span>"Rolled"</li>
        <li><span class="line slipped"></span>"Slipped"</li>
        <li><span class="line path"></span>"Path in the room"</li>
      </ul>
    </figcaption>
  </figure>
}
