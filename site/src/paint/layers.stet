// Paints the layers of weather, each of which comes down the window as the school climbs to it.
import browser
import ../rules/flight { units_per_meter }
import ../rules/weather { Weather, layer_meters, top_layer }
import ../world/geometry { mix }
import ../world/scene { Scene }
import ./brush { Band, Pen }
import ./rain
import ./wind

const layer_units = F64(layer_meters * units_per_meter)
const over_the_roof = -370.0
const under_the_yard = 190.0

pub fn paint(pen: Pen, scene: Scene) {
  for layer in 1..top_layer {
    band = Band { top: lower_edge(scene, layer + 1), bottom: lower_edge(scene, layer) }
    if band.bottom <= scene.sky.camera.top() or band.top >= scene.sky.camera.bottom() { continue }
    air = Weather.of(scene.flight.morning, layer)
    if air.is_downpour { rain.paint_downpour(pen, scene.sky, band) }
    wind.paint(pen, scene.sky, air.wind, band)
  }
}

// The school is drawn 40 m tall, and is all in one weather. So an edge slows down as it nears the
// roof, and sweeps past the whole building when it's crossed.
fn lower_edge(scene: Scene, layer: Int) -> F64 {
  ahead = F64(layer) * layer_units - scene.drawn.height_units
  coming = mix(over_the_roof, scene.sky.camera.top(), (max(ahead, 0.0) / layer_units).powi(2))
  mix(coming, under_the_yard - ahead, (scene.drawn.layer - F64(layer - 1)).clamp(0.0, 1.0))
}
