// A network, and what has been worked out about it so far. Reading the network is most of a
// review's work, so reviews that are made together share a forecast.
import ./actions { Action }
import ./backups { Backups }
import ./impacts { Impact }
import ./network { Disturbance, Network }
import ./reality { are_harmless_together }
import ./rooftops { RouterName }
import ./waves { WaveJudge }

pub type Forecast {
  pub readonly network: Network,
  backups: Backups?,
  wave_judge: WaveJudge = WaveJudge(),
}

// `restarting` names the routers that fell silent during their own restarts.
pub fn Forecast.new(take network: Network, restarting: [Text]) -> Forecast {
  claim identical(result.network, old network)

  Forecast { backups: Backups.among(network, restarting), network }
}

pub fn Forecast.impact(self, action: Action) -> Impact {
  claim result.misses_nobody(@network.roster.survey, action)

  Disturbance { affected, hours } = take @network.disturbance(action)
  restarting_backups = if action is :restart(restart) and @backups is some(known) {
    known.awaited_by(restart, affected, @network.roster)
  } else {
    []
  }

  Impact { affected, hours, restarting_backups }
}

pub fn Forecast.can_share_time(edit self, routers: [RouterName]) -> Bool {
  claim identical(@network, old @network)
  claim if result { are_harmless_together(@network.roster.survey, routers) }

  @wave_judge.can_share_time(@network, routers)
}
