// The house and the cottage, for choosing a room. None of them is locked.
import browser
import icons { Icon }
import ./game
import ./paint/backdrop
import ./paint/brush { Brush, keep_painted }
import ./paint/camera { Camera }
import ./paint/scene { Scene, ShownTrail }
import ./rules/level { Building, Level }
import ./rules/slide { Mark }
import ./rules/verdict { Star }
import ./titled_dialog { TitledDialog }

pub view FloorPlan(on.choose: Level, on.close) {
  <TitledDialog class="plan" title="The house" on.close={on.close()}>
    <Rooms building={:house} on.choose={on.choose(value)}/>
    <h2>"The cottage"</h2>
    <Rooms building={:cottage} on.choose={on.choose(value)}/>
  </TitledDialog>
}

view Rooms(building: Building, on.choose: Level) {
  <ol>
    for level in building.levels() {
      <li><RoomButton level={level} on.choose={on.choose(level)}/></li>
    }
  </ol>
}

view RoomButton(level: Level, on.choose) {
  live stars = game.progress.stars_in(level)
  live title = level.blueprint().title

  <button
    class="plain"
    aria-label="{@title}, {@stars.with_noun("star")}"
    aria-current={game.level == level}
    autofocus={game.level == level}
    on.click={on.choose()}
  >
    <canvas on.mount={await keep_painted(element, () => paint_thumbnail(element, level))}></canvas>
    <span class="name">"{Int(level) + 1}. {@title.strip_prefix("The ") else @title}"</span>
    <span class="score">
      for star in Star.all {
        <Icon name={icons.star} class.won={game.progress.has(level, star)}/>
      }
    </span>
  </button>
}

fn paint_thumbnail(canvas: HTMLCanvasElement, level: Level) {
  place = level.room()
  blank = Brush.on_blank(canvas, Camera { width: 502.0, height: 322.0 }) else return
  backdrop.draw(blank, place, level.building)
  scene.draw(blank, Scene {
    place,
    aim: game.first_aim,
    seconds: 0.0,
    so_far: [Mark { at: place.start }],
    trail: ShownTrail { place },
  })
}
