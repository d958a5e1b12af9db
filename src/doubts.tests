// This test plants a swing and an event near its start, and reads what the report says of that.
import ./clock
import ./criteria { Criteria }
import ./greenhouse { Event, Greenhouse }
import ./report
import ./testing/helpers { at }
import ./testing/planted { Lag, Scene, swings_in }

type Offset = Int where -40 <= it <= 80

test "a disturbance that's reported without a doubt came before the swing" (
  scene: Scene,
  lag: Lag,
  offset: Offset,
  is_for_starter: Bool,
) {
  var zones: List<Zone> = [
    scene.zone("starter", scene.lead, scene.start),
    scene.zone("follower", scene.follow, scene.start + lag / 10),
  ]

  event_at = scene.start + offset
  zones[if is_for_starter { 0 } else { 1 }].events.push(Event {
    at: at(event_at),
    device: :vent,
    action: "opened",
  })

  greenhouse = Greenhouse { zones: Map.of(zones, zone => (zone.name, zone)) }
  text = report.write(swings_in(zones), greenhouse, Criteria {}, false)

  // As for a lead, the first of a gradual beginning can be hidden.
  start = scene.start + if scene.lead.is_square { 0 } else { 2 }
  doubt = " (maybe after the swing began)"
  event = "vent opened at {clock.show_time(at(event_at))}"
  if event_at > start { expect text.count(event) == text.count(event + doubt) }
  if 360 > start {
    expect text.count("scheduled change") == text.count("scheduled change{doubt}")
  }
}
