// The picture of the room.
import ./pictures/loose { LooseThing }
import ./pictures/man { Man }
import ./pictures/scenery { Scenery }
import ./pictures/scratcher { Scratcher }
import ./rules/rig
import ./rules/room
import ./rules/world { World }

var now = World()

pub view Stage() {
  <div class="stage">
    <svg
      id="room"
      viewBox="0 0 {room.width} {room.height}"
      role="img"
      aria-label="The sitting room"
    >
      <Scenery/>
      <Man watching={@now.arm.fingertip()}/>
      for thing in @now.things key thing.kind { <LooseThing thing={thing}/> }
      <Scratcher scratcher={@now.arm} setup={rig.standard}/>
    </svg>
  </div>
}
