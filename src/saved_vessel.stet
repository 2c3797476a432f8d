// What's saved about a vessel, which is a cluster as a lead accepted it, and what a lead
// sends back to accept or reopen one.
import ../share/fit { Pair }
import ../share/sherd { Note, SherdNumber }
import ../share/vessel { VesselId, VesselName, VesselTag }
import ./chains { Chains }

// `revision` is the number of the latest entry in its history, which counts from 1.
pub data Vessel { name: VesselName, sherds: List<SherdNumber>, joins: List<Pair>, revision: Int }

// A reopened vessel has no sherds and no joins.
pub fn Vessel.is_standing(self) -> Bool { not @sherds.is_empty() }

pub fn Vessel.has_only_own_joins(self) -> Bool {
  own = Set.of(@sherds)
  @joins.all(join => own.has(join.low) and own.has(join.high))
}

pub fn are_connected(sherds: [SherdNumber], joins: [Pair]) -> Bool {
  chains = Chains(joins)
  sherds.all(number => chains.lowest(number) == chains.lowest(sherds[0]))
}

pub type Act = accepted(sherds: List<SherdNumber>) | reopened(reason: Note)

pub fn Act.sherds_after(self) -> List<SherdNumber> {
  match self {
    :accepted(sherds) => sherds
    :reopened(_) => []
  }
}

pub data Entry { lead_id: Text, at: Moment, act: Act }

// A cluster as the lead saw it when they accepted it.
pub data Proposal {
  cluster: SherdNumber,
  sherds: List<SherdNumber>,
  joins: List<Pair>,
  vessels: List<VesselTag>,
}

// A vessel as the lead saw it when they reopened it.
pub data Edition { id: VesselId, revision: Int }
