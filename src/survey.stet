// The whole collection as it stands, which each query works out afresh.
import ../share/fit { Fit, Pair }
import ../share/sherd { Percent, Piece, SherdNumber }
import ../share/vessel { VesselId, VesselName, VesselTag }
import ./advice { Prospect }
import ./assembly { Assembly }
import ./chains { Chains }
import ./saved_vessel { Proposal }
import ./state { State, Viewer }

// What the page needs to draw a cluster. `number` is the lowest among its sherds, and
// `vessels` are those that it holds.
pub data Sketch {
  key number: SherdNumber,
  pieces: List<Piece>,
  joins: List<Pair>,
  rim: Percent,
  is_flagged: Bool,
  vessels: List<VesselTag>,
}

pub fn Sketch.proposal(self) -> Proposal {
  Proposal {
    cluster: @number,
    sherds: @pieces.map(piece => piece.number),
    joins: @joins,
    vessels: @vessels,
  }
}

pub type Survey {
  pub readonly pieces: List<Piece>,
  pub readonly fits: List<Fit>,
  pub readonly assembly: Assembly,
  joins_by_cluster: Map<SherdNumber, List<Pair>>,
  vessel_names: Map<VesselId, VesselName>,
}
  claim @assembly.is_made_from(@pieces, @fits)
  claim every number: SherdNumber {
    (@joins_by_cluster.get(number) else []) == joins_in(@assembly, @fits, number)
  }

spec fn joins_in(assembly: Assembly, fits: [Fit], cluster: SherdNumber) -> [Pair] {
  fits
    .filter(fit => fit.status is :joined and assembly.home(fit.pair.low) == cluster)
    .map(fit => fit.pair)
}

pub fn Survey.new(db: State, viewer: Viewer) -> Survey {
  // It has every saved sherd once, with its saved rim and vessel, and no other.
  claim every piece: Piece {
    result.pieces.has(piece)
      == (db.saved_rim(piece.number) == piece.rim
        and db.holder_of(viewer, piece.number) == piece.vessel)
  }

  claim every j in 0..result.pieces.size, i in 0..j {
    result.pieces[i].number < result.pieces[j].number
  }

  // The same for every saved pair, with the status that its reports and rulings give it.
  claim every fit: Fit {
    result.fits.has(fit) == (db.saved_status(fit.pair) == fit.status)
  }

  claim every j in 0..result.fits.size, i in 0..j { result.fits[i].pair != result.fits[j].pair }

  pieces = db.all_sherds(viewer).map(((number, sherd)) => Piece {
    number,
    rim: sherd.details.rim,
    vessel: db.holder_of(viewer, number),
  })

  fits = db.all_pairs(viewer).map(((pair, evidence)) => Fit { pair, status: evidence.status() })
  assembled = assembly.assemble(pieces, fits)
  var joins_by_cluster = Map<SherdNumber, List<Pair>>()
  for fit in fits {
    if fit.status is not :joined { continue }
    joins_by_cluster.get_or_insert(assembled.home(fit.pair.low), []).push(copy fit.pair)
  }

  vessel_names = Map.of(db.all_vessels(viewer), ((id, saved)) => (id, saved.name))
  Survey { pieces, fits, assembly: assembled, joins_by_cluster, vessel_names }
}

pub fn Survey.tag_of(self, id: VesselId) -> VesselTag { VesselTag { id, name: @vessel_names[id] } }

// The cluster that this sherd is in.
pub fn Survey.sketch(self, sherd: SherdNumber) -> Sketch {
  spec home = @assembly.home(sherd)

  // It has the sherds that are in one cluster with this one, and just the joins between them.
  claim result.pieces == @pieces.filter(piece => @assembly.home(piece.number) == home)
  claim result.joins == joins_in(@assembly, @fits, home)

  claim result.rim == result.pieces.sum(piece => piece.rim)
  claim result.is_flagged == (result.rim > 100 or assembly.has_two_vessels(result.pieces))
  claim result.number == home and every piece in result.pieces { result.number <= piece.number }

  (number, cluster) = (@assembly.home(sherd), @assembly.cluster_of(sherd))
  Sketch {
    number,
    pieces: cluster.pieces,
    joins: @joins_by_cluster.get(number) else [],
    rim: cluster.rim,
    is_flagged: cluster.is_flagged(),
    vessels: cluster.vessels.map(id => @tag_of(id)),
  }
}

pub proof fn cluster_is_connected(
  found: Survey,
  home: SherdNumber,
  sherds: [SherdNumber],
  joins: [Pair],
) {
  require joins == joins_in(found.assembly, found.fits, home)
  require every number in sherds { found.assembly.home(number) == home }
  claim saved_vessel.are_connected(sherds, joins)

  spec own = Chains(joins)
  prove every fit in found.fits {
    if fit.status is :joined and found.assembly.home(fit.pair.low) == home { joins.has(fit.pair) }
  }

  prove every number in sherds { own.lowest(number) == own.lowest(sherds[0]) } by {
    assembly.own_joins_connect(found.assembly, found.pieces, found.fits, own, number, sherds[0])
  }
}

// The pairs that involve this sherd's cluster.
pub fn Survey.fits_around(self, sherd: SherdNumber) -> List<Fit> {
  home = @assembly.home(sherd)
  @fits.filter(fit => @assembly.home(fit.pair.low) == home or @assembly.home(fit.pair.high) == home)
}

// What's worth trying for this sherd's cluster, best first.
pub fn Survey.additions_to(self, sherd: SherdNumber) -> List<Prospect> {
  claim every it in result {
    @fits.has(Fit { pair: it.pair, status: :doubtful })
      and not @assembly.cluster_of(sherd).is_flagged()
  }

  advice.worth_trying(@assembly, @fits_around(sherd))
}
