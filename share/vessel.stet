// How a vessel is known, wherever it's mentioned.
import fields

// Vessels are numbered as they're first accepted, and that's their address for good.
pub type VesselId = Int

pub type VesselName = Text where not it.is_empty() and it.char_count() <= 60

pub data VesselTag { key id: VesselId, name: Text }

pub VesselTag is fields.Fields
