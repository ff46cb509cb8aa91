// The chant, which runs round the border of the cloth.
import ./printed { Printed }
import ./rules/hems { Hem, Room, lines_on, pixels_for }
import ./session

live verse = session.game.world.verse
live rope = session.game.world.swath.rope

// The lines along the top are sung one to a beat.
live sung_line = session.game.world.tick / 8

var room = Room { width: 1280, height: 800 }

task follow_window {
  loop {
    (width, height) = Window.size()
    @room = Room { width, height }
    await Window.wait_for(["resize"])
  }
}

pub view Border() {
  for hem in Hem.all { <Lines hem={hem}/> }
}

view Lines(hem: Hem) {
  live lines = lines_on(hem, @verse, @rope, @room)

  <ul
    class="hem {hem.name} {@rope.name}"
    class.crowded={@lines.size > 4}
    style.--lines={@lines.size}
    style.--pixels={@lines.sum(line => pixels_for(line))}
    aria-label="The chant, on the {hem.name} border"
  >
    for i, line in @lines key line.text {
      <li class.sung={hem == :top and i == @sung_line}>
        <Printed format={:emblem} word={line.was}/>
        <span>{line.text}</span>
        <Printed format={:emblem} word={line.now}/>
      </li>
    }
  </ul>
}
