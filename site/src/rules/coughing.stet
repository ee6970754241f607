// How a dinner comes back up.
import ./nesting { Fish, Nesting }

pub data Cough { fish: Fish, host: Fish }

// The coughing goes on until everyone is out, and only a fish that's free itself ever coughs.
pub fn next_cough(sea: Nesting) -> Cough? {
  claim (result is none) == every fish in 0..sea.size() { sea.hosts[fish] is none }
  claim if result is some(cough) {
    sea.can_move(cough.fish, none)
      and sea.hosts[cough.fish] == cough.host
      and sea.hosts[cough.host] is none
  }

  trapped = sea.everyone().filter(fish => sea.hosts[fish] is not none)
  fish = try trapped.min_by(it => sea.depths[it])
  host = try sea.hosts[fish]

  // The host is shallower than the shallowest fish that's trapped, so it's free.
  prove sea.everyone()[host] == host and not trapped.has(host)
  Cough { fish, host }
}
