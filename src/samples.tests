// Values that several modules' tests use.
import ./actions { Action, Radio, Restart, Retune }
import ./impacts { Impact }
import ./network { Affected }
import ./slots
import ./rooftops

pub const monday = Moment.from_seconds(1_803_891_600)  // 2027-03-01, 10:00 in Catalonia

pub fn restart(router: Str) -> Action { :restart(Restart { router }) }

pub fn retune(router: Str, peers: [Str]) -> Action {
  :retune(Retune {
    router,
    peers: peers.map(peer => rooftops.RouterName(peer)),
    settings: Radio { frequency_mhz: 5500, width_mhz: 40 },
    fallback: Radio { frequency_mhz: 5180, width_mhz: 20 },
  })
}

// What restarting the mill does, if the farm and the barn both depend on it.
pub fn fork() -> Impact {
  affected = [("farm", 2), ("barn", 2), ("mill", 1)].map(((router, hops)) => {
    Affected { router, hops, is_cut_off: true, is_silent: false }
  })

  Impact { affected, hours: slots.any_hour, restarting_backups: [] }
}
