// What's saved about a vessel, which is a cluster as a lead accepted it.
import ../share/fit { Pair }
import ../share/sherd { SherdNumber }
import ../share/vessel { VesselName }

// `revision` is the number of the latest entry in its history, which counts from 1.
pub data Vessel { name: VesselName, sherds: List<SherdNumber>, joins: List<Pair>, revision: Int }

pub type Act = accepted(sherds: List<SherdNumber>)

pub fn Act.sherds_after(self) -> List<SherdNumber> {
  match self {
    :accepted(sherds) => sherds
  }
}

pub data Entry { lead_id: Text, at: Moment, act: Act }

// A cluster as the lead saw it when they accepted it.
pub data Proposal { cluster: SherdNumber, sherds: List<SherdNumber>, joins: List<Pair> }
