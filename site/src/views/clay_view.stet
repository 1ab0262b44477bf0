// The second canvas, which turns with the wheel, and a key to the lines on both.

pub view ClayView() {
  <figure>
    <canvas id="clay" role="img" aria-label="The tracks on the clay"></canvas>
    <figcaption>
      <h3>"Riding the wheel"</h3>
      <p>"The same rolls, seen by someone who turns with the clay."</p>
      <ul>
        <li><span class="line rolled"></span>"Rolled"</li>
        <li><span class="line slipped"></span>"Slipped"</li>
        <li><span class="line path"></span>"Path in the room"</li>
      </ul>
    </figcaption>
  </figure>
}
