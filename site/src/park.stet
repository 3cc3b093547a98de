// The picture of the park.
import ./meters { place_of }
import ./scenery { Scenery }
import ./shapes
import ./structure { Rails, Station, Trestle }
import ./workshop

pub view Park() {
  <div class="park">
    <svg viewBox="0 0 {shapes.width} {shapes.height}" role="img" aria-label="The park">
      <Scenery/>
      <Trestle laid={workshop.built.track}/>
      <Station laid={workshop.built.track}/>
      <path class="original" d={shapes.sketch_path(workshop.drawing)}/>
      <Rails laid={workshop.built.track} places={workshop.built.track.points().map(place_of)}/>
    </svg>
  </div>
}
