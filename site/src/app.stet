// A page to write in by steering. It passes the pointer, the time and English weights to a Writer.
import steering { EvenShare, Frame, Input, Options, Speed, Writer }
import ./english
import ./history { History }
import ./picture

var input = Input.absent
var is_single_axis = false
var speed = 1.5
var even_share: F64 = Options {}.even_share
var frame = Frame { boxes: [], text: "" }
var history = History {}

live shapes = picture.draw(@frame.boxes, @history.letter_count)

task write {
  var writer = Writer.with_endings(english.letters, english.endings)
  loop {
    milliseconds = await Window.next_frame()
    now = Duration.from_float_seconds(milliseconds / 1000.0)
      else panic("a frame's time is in range")
    writer.options.speed = Speed(@speed)
    writer.options.even_share = EvenShare(@even_share)

    // A step that fails has changed nothing, so the next frame can simply try again.
    @frame = writer.step(@input, now, english.weights_after) catch error {
      Log.line("skipped a frame: {error}")
      continue
    }

    for message in @frame.finished { @history.add(message) }
  }
}

fn input_at(event: PointerEvent, is_axis: Bool) -> Input {
  x = event.x / event.width * picture.width / picture.view_width
  y = event.y / event.height
  if is_axis { :axis(y) } else { :pointer(x, y) }
}

view Page() {
  <main>
    <h1>"Writing by steering"</h1>
    <p>
      if @is_single_axis {
        "Only height counts. Near the middle steers forward, further out backs up, and the ends stop. "
        "Sliding and backing up begin after a short wait, so move to an end quickly to rest."
      } else {
        "Point at the letters that you want. Go left to back out, and rest in the circle to stop."
      }
    </p>
    <p>
      "Steer into "
      <strong>"Done"</strong>
      " until it fills the view to add your message to the list, or into "
      <strong>"Clear"</strong> " to discard it. "
      if @is_single_axis {
        "To finish, keep near the middle."
      } else {
        "To finish, point to the right."
      }
      " Sliding up or down never finishes a message."
    </p>
    <div class="said" role="log" aria-label="Finished messages">
      <ol>
        for index, text in @history.said key index { <li>{text}</li> }
      </ol>
    </div>
    <p class="written" role="status">{@frame.text}</p>
    <Boxes/>
    <label>"Speed" <input type="range" min="0.5" max="6" step="0.25" value={edit @speed}/></label>
    <label><input type="checkbox" checked={edit @is_single_axis}/> "Use a single axis"</label>
    <label>
      "Room for unlikely letters"
      <input
        type="range"
        min="0"
        max="1"
        step="0.01"
        value={edit @even_share}
        aria-describedby="room-help"
      />
    </label>
    <p id="room-help">
      "More room makes rare letters easier to find, and likely ones slower to write. "
      "The slider applies to boxes that open afterward."
    </p>
  </main>
}

view Boxes() {
  <svg
    viewBox="0 0 {picture.width} {picture.height}"
    role="img"
    aria-label="Boxes of letters"
    on.pointermove={@input = input_at(event, @is_single_axis)}
    on.pointerleave={@input = :absent}
  >
    for index, tile in @shapes.tiles key index {
      <rect
        x={tile.x}
        y={tile.y}
        width={picture.width - tile.x}
        height={tile.height}
        fill="hsl({tile.hue} {tile.saturation}% {tile.lightness}%)"
      />
    }
    <line x1={picture.view_width / 2.0} x2={picture.view_width / 2.0} y1="0" y2={picture.height}/>
    <circle cx={picture.view_width / 2.0} cy={picture.height / 2.0} r="22"/>
    for index, label in @shapes.labels key index {
      <text x={label.x} y={label.y} font-size={label.size} class.ending={label.is_ending}>
        {label.text}
      </text>
    }
  </svg>
}
