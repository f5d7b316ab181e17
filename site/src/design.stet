// Ready-made courtyards. Each lists the tiles of one mirrored wedge, as plan.stet writes them.
import ./courtyard { Courtyard }
import ./pivot { central }
import ./plan
import ./symmetry { Folds, Symmetry }
import ./tile { Tile }

pub table Design | title: Str       | folds: Folds {
  bare_ground    | "Bare ground"    | :one
  lone_star      | "Lone star"      | :ten
  rose_court     | "Rose court"     | :five
  sun_wheel      | "Sun wheel"      | :ten
  winding_stream | "Winding stream" | :five
  five_pavilions | "Five pavilions" | :five
  lace_fountain  | "Lace fountain"  | :ten
  orchard        | "Orchard"        | :two
}

fn Design.wedge(self) -> Text {
  match self {
    :bare_ground => ""
    :lone_star => "d0:0,-1,0,-1"
    :rose_court => """
      d0:0,-1,0,-1 b0:-1,1,0,1 d0:1,0,1,0 b0:-1,1,1,2 h1:0,1,1,2 r0:0,2,1,2 p1:2,1,2,1
      r3:1,2,2,2 h4:0,2,2,3 r3:2,2,2,2
      """
    :sun_wheel => """
      d0:0,-1,0,-1 b0:-1,1,0,1 h1:0,1,0,1 d0:-1,1,1,2 r1:0,2,2,2 p1:0,2,2,3 p0:-2,3,1,4
      r1:0,3,2,3 h4:0,4,2,4
      """
    :winding_stream => """
      d0:0,-1,0,-1 b0:-1,1,0,1 d0:1,0,1,0 d0:-1,1,1,2 h0:0,2,1,2 b4:2,2,3,1 r1:0,2,2,2
      p1:0,2,2,3 p0:0,3,2,2 p0:-2,3,1,4 p1:2,2,3,1 r1:0,3,2,3 h4:0,4,2,4 h3:2,3,3,2
      """
    :five_pavilions => """
      d0:0,-1,0,-1 b0:-1,1,0,1 d0:1,0,1,0 r0:0,2,1,2 d0:-1,1,1,2 p1:2,1,2,1 r3:1,2,2,2
      r3:2,2,2,2 r3:2,2,2,3 p0:2,2,2,2 b0:0,2,2,3 h2:0,2,2,3 b0:-2,3,1,4 r1:2,2,2,3
      h0:1,2,2,4 d0:3,2,3,2
      """
    :lace_fountain => """
      d0:0,-1,0,-1 b0:-1,1,0,1 h1:0,1,0,1 h4:0,2,1,2 h2:0,2,1,2 b0:-2,3,0,3 r1:0,2,2,2
      p1:0,2,2,3 p0:-2,3,1,4 r0:-1,3,2,4 h1:0,3,2,3 r2:-1,3,2,4
      """
    :orchard => """
      d0:0,-1,0,-1 b1:1,0,1,-1 h4:3,0,2,-2 d0:-1,1,0,1 d0:1,1,1,-1 b4:3,1,3,-2 h1:0,2,1,1
      b4:0,3,2,2 b0:0,3,1,1 d0:4,-1,3,-4 b4:2,3,3,0 d0:-2,3,0,3 h1:1,3,1,1 d0:3,1,3,-2
      """
  }
}

pub fn Design.symmetry(self) -> Symmetry {
  Symmetry { folds: @folds, is_mirrored: self != :bare_ground }
}

pub fn Design.courtyard(self) -> Courtyard { unfold(@wedge(), @symmetry()) }

// The whole courtyard that a wedge stands for. The wedge has to be one of the page's own.
pub fn unfold(wedge: Str, symmetry: Symmetry) -> Courtyard {
  part = plan.read(wedge) else panic("a built-in plan can't be read")
  var courtyard = Courtyard()
  for tile in part.tiles.flat_map(it => symmetry.copies_of(it, central)) {
    courtyard.lay(tile) catch _ { panic("a built-in plan breaks a rule") }
  }

  courtyard
}
