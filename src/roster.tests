import random
import ./forecasts { Forecast }
import ./models { draw_sketch, names }
import ./network { Network }
import ./rooftops { RouterName }
import ./samples { monday, restart }

test "more strangers that only one router reports change no impact" (seed: u32) {
  var rng = random.new(seed)
  for _ in 0..30 {
    var few = draw_sketch(edit rng).rooftops(), many = copy few
    for at in 0..few.size {
      if rng.below(2) == 0 { continue }
      strangers = List.filled_by(2 + rng.below(4), other => RouterName("stranger-{at}-{other}"))
      if edit few[at].1.last_check_in is some(last) { last.links.extend(strangers[..2]) }
      if edit many[at].1.last_check_in is some(last) { last.links = strangers + last.links }
    }

    restarting = few.filter(((_, rooftop)) => rooftop.is_missing(monday)).map(((name, _)) => name)
    plain = Forecast(Network(few, monday), restarting)
    crowded = Forecast(Network(many, monday), restarting)
    for router in names {
      expect crowded.impact(restart(router)) == plain.impact(restart(router))
    }
  }
}
