// Values that several modules' tests use.
import ./actions { Action, Radio, Restart, Retune }
import ./impacts { Impact }
import ./network { Affected }
import ./rooftops { CheckIn, Rooftop, RouterName }
import ./slots

pub const monday = Moment.from_seconds(1_803_891_600)  // 2027-03-01, 10:00 in Catalonia

pub fn restart(router: Str) -> Action { :restart(Restart { router }) }

pub fn retune(router: Str, peers: [Str]) -> Action {
  :retune(Retune {
    router,
    peers: peers.map(peer => RouterName(peer)),
    settings: Radio { frequency_mhz: 5500, width_mhz: 40 },
    fallback: Radio { frequency_mhz: 5180, width_mhz: 20 },
  })
}

// A router whose last check-in was `age` ago. It's a gateway if its name begins with "gate".
pub fn roof(name: Str, links: [Str], age: Duration = 0s) -> (Text, Rooftop) {
  check_in = CheckIn {
    at: monday - age,
    links: links.map(link => RouterName(link)),
    has_uplink: true,
  }

  is_gateway = name.starts_with("gate")
  (
    name,
    Rooftop { owner_id: "", household: name, address: name, is_gateway, last_check_in: check_in },
  )
}

// What restarting the mill does, if the farm and the barn both depend on it.
pub fn fork() -> Impact {
  affected = [("farm", 2), ("barn", 2), ("mill", 1)].map(((router, hops)) => {
    Affected { router, hops, is_cut_off: true, is_silent: false }
  })

  Impact { affected, hours: slots.any_hour, restarting_backups: [] }
}
