// Draws a courtyard. Its colors are attributes and not styles, so that a saved drawing has them
// too.
import ./flowers { StarPlot }
import ./frame { Frame }
import ./kind { Kind }
import ./masonry { CutOff }
import ./picture { Band, Picture }
import ./tile { Tile }
import ./wall { Wall }

const ribbon_width = 17
const surface_width = 12
const clay: Literal = "#c07c52"

table Surface | edge: Literal | fill: Literal {
  path        | "#5a3524"     | "#f7e9cb"
  water       | "#0b3f6b"     | "#25bfdc"
}

table glaze(kind: Kind) -> Literal {
  :decagon or :pentagon => "#f0b840"
  :bow_tie              => "#9c2f3a"
  :rhombus              => "#5e3a66"
  :hexagon              => "#557f49"
}

pub view Garden(picture: Picture) {
  <g fill="none">
    for paving in picture.paving {
      <path class="tiles" d={paving.outlines} fill={clay} stroke="#9c5d39" stroke-width="1.5"/>
      <path d={paving.inlays} fill={glaze(paving.kind)}/>
    }
    for star in picture.stars key star.tile.sides[0] { <StarPlot star={star}/> }
    <g class="paths"><Ribbons line={picture.paths.line} surface={:path}/></g>
    for channel in picture.channels {
      <g class="channel"><Ribbons line={channel.line} surface={:water}/></g>
    }
    <path d={picture.shadows} fill="#1d1020" fill-opacity="0.28"/>
    <Bridges band={picture.paths} surface={:path}/>
    for channel in picture.channels { <Bridges band={channel} surface={:water}/> }
    <g stroke-linecap="round">
      <path class="gates" d={picture.gates} stroke={Surface.path.edge} stroke-width="23"/>
      <path d={picture.gates} stroke={Surface.path.fill} stroke-width="18"/>
      <path d={picture.gates} stroke={clay} stroke-width="7"/>
    </g>
  </g>
}

// Those on the page that have a wall each need a `number` of their own, from 1 up.
pub view Thumbnail(tiles: [Tile], wall: Wall = :unwalled, number: Int = 1) {
  <svg
    class="thumbnail"
    viewBox={Frame.cut_off(tiles, wall, 14.0, least: 210.0).view_box()}
    aria-hidden="true"
  >
    if tiles.is_empty() and wall == :unwalled {
      <circle r="92" fill="none" stroke={clay} stroke-width="2" stroke-dasharray="6 8"/>
    }
    <CutOff wall={wall} number={number}><Garden picture={Picture(tiles, wall)}/></CutOff>
  </svg>
}

view Ribbons(line: Str, surface: Surface) {
  <path d={line} stroke={surface.edge} stroke-width={ribbon_width}/>
  <path class="{surface.name}" d={line} stroke={surface.fill} stroke-width={surface_width}/>
}

view Bridges(band: Band, surface: Surface) {
  <g class="bridges">
    <path d={band.bridge_edges} stroke={surface.edge} stroke-width={ribbon_width}/>
    <path
      class="{surface.name}"
      d={band.bridge_decks}
      stroke={surface.fill}
      stroke-width={surface_width}
    />
  </g>
}
