// The pieces to choose from, and the settings that go with them.
import icons { Icon }
import ./garden { Thumbnail }
import ./hand
import ./kind { Kind }
import ./pivot { central }
import ./point { Side, origin }
import ./pointing
import ./puzzling { PuzzleCard }
import ./scene
import ./symmetry { Folds, Symmetry }
import ./tally
import ./tile { Tile }
import ./walling { Walling }
import ./yard

pub view Tray() {
  <aside class="tray">
    <div class="pieces" role="group" aria-label="Pieces">
      for kind in Kind.all { <PieceButton kind={kind}/> }
    </div>
    <div class="tools" role="group" aria-label="Tools">
      <ToolButton label="Lift" icon={icons.shovel} tool={:lift}/>
      <ToolButton label="Trace" icon={icons.route} tool={:trace}/>
      if yard.site is none {
        <ToolButton label="Pivot" icon={icons.circle_dot} tool={:pivot}/>
      }
    </div>
    if yard.site is some(site) {
      <PuzzleCard current={site.puzzle}/>
    } else {
      <Repeats/>
      <Walling/>
    }
    <Totals/>
  </aside>
}

view PieceButton(kind: Kind) {
  live tiles: List<Tile> = [Tile(kind, Side { from: origin, heading: 0 })]
  live left = yard.pieces_left(kind)

  <button
    class="plain piece"
    class.spent={@left == 0}
    aria-pressed={hand.held == :piece(kind)}
    on.click={hand.pick_up(:piece(kind))}
    on.pointerdown={pointing.grab(event)}
    on.pointermove={pointing.carry(:piece(kind), event)}
    on.pointerup={pointing.drop(event)}
    on.pointercancel={pointing.cancel(event)}
  >
    <Thumbnail tiles={@tiles}/>
    <span>{kind.label}</span>
    if @left is some(left) { <span class="stock">" {left} left"</span> }
  </button>
}

view ToolButton(label: Str, icon: icons.Drawing, tool: hand.Tool) {
  <button aria-pressed={hand.held == tool} on.click={hand.pick_up(tool)}>
    <Icon name={icon}/>{label}
  </button>
}

view Repeats() {
  <section class="repeats">
    <h2>"Repeat round the {if yard.pivot == central { "center" } else { "pivot" }}"</h2>
    <div class="segmented" role="group" aria-label="Repeats">
      for folds in Folds.all {
        <button
          aria-pressed={yard.repeat.folds == folds}
          on.click={hand.set_repeat(Symmetry { ..yard.repeat, folds })}
        >
          "×{folds.count}"
        </button>
      }
    </div>
    <label>
      <input
        type="checkbox"
        role="switch"
        checked={yard.repeat.is_mirrored}
        on.change={hand.set_repeat(Symmetry { ..yard.repeat, is_mirrored: checked })}
      />
      "Mirror"
    </label>
    <p>"Close a ribbon, and it fills with water. Surround a star, and it flowers."</p>
  </section>
}

view Totals() {
  totals = scene.totals

  <ul class="legend totals" aria-label="Totals">
    <li class="of-water">{tally.count_channels(totals.channels)}</li>
    <li class="of-beds">{tally.count_beds(totals.beds)}</li>
    <li class="of-paths">{totals.paths.with_noun("path", "paths")}</li>
    <li class="of-pieces">{totals.pieces.with_noun("piece", "pieces")}</li>
  </ul>
}
