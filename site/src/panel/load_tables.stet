// The morning report's tables: the worst load on each strap and on each anchor.
import fields
import extra/data_table { column }
import ../picture/anchors { strain }
import ../picture/straps
import ../rules/film { Film }
import ../rules/words
import ./parts { Chip, Replay }

data StrapRow { id: Text, number: Int, ends: Text, load: F64, frame: Int, trace: Text }
StrapRow is fields.Fields

const strap_columns = [
  column("id", "Strap", cell_class: "wrap"),
  column("trace", "All night", sortable: false),
  column("load", "Worst"),
  column("frame", "At"),
]

fn strap_rows(film: Film) -> List<StrapRow> {
  morning = film.morning
  var scale = 1.0, rows = List<StrapRow>()
  for peak in morning.strap_peaks { scale = max(scale, peak.load) }
  for index, line in morning.camp.lines {
    strap = morning.rig.straps.get(line.number) else panic("every line is one of the rig's straps")
    rows.push(StrapRow {
      id: "{line.number}",
      number: line.number,
      ends: words.strap_ends(morning.wall, strap),
      load: morning.strap_peaks[index].load,
      frame: worst_frame(film, index),
      trace: trace_path(film.load_history(index, 60), scale),
    })
  }

  rows
}

// A rise that's too small to read isn't worth watching again, so such a load is dated to dusk.
fn worst_frame(film: Film, strap: Int) -> Int {
  peak = film.morning.strap_peaks[strap]
  at_dusk = film.frames[0].straps[strap].webbing.tension
  if words.kilonewtons(peak.load) == words.kilonewtons(at_dusk) { 0 } else { peak.frame }
}

// All the traces share a scale, so that they can be compared.
fn trace_path(loads: [F64], scale: F64) -> Text {
  var path = "M0 22"
  for x, load in loads { path.add("L{x} {(22.0 - 20.0 * load / scale).to_fixed(1)}") }
  path + "V22"
}

pub view StrapTable(film: Frozen<Film>) {
  live rows = strap_rows(film)
  live table = data_table.table(@rows, row => row.id, strap_columns, default_sort: "id")

  <data_table.Table
    table={@table}
    label="Each strap's worst load"
    cards={false}
    class="loads strap-table"
  >
    view cell(row, field) {
      match field {
        "id" => <span class="named"><Chip number={row.number}/>{row.ends}</span>
        "trace" => <svg class="trace" viewBox="0 0 60 24" aria-hidden="true">
          <path d="{row.trace}" fill={straps.color(row.number)} stroke={straps.color(row.number)}/>
        </svg>
        "load" => <strong>"{words.kilonewtons(row.load)} kN"</strong>
        else => if row.load > 0.0 { <Replay frame={row.frame}/> } else { "slack" }
      }
    }
  </data_table.Table>
}

data AnchorRow { name: Text, rating: F64, load: F64, fate: Text }
AnchorRow is fields.Fields

const anchor_columns = [
  column("name", "Anchor"),
  column("rating", "Rating"),
  column("load", "Worst"),
  column("fate", "Fate"),
]

fn anchor_row(film: Film, index: Int) -> AnchorRow {
  hold = film.morning.camp.holds[index]
  AnchorRow {
    name: words.point_title(film.morning.wall, :anchor(index)),
    rating: hold.rating,
    load: film.morning.anchor_peaks[index].load,
    fate: match hold.grip {
      :holding => "held"
      :ripped(_) => "ripped out"
      :let_go => "let go"
    },
  }
}

pub view AnchorTable(film: Frozen<Film>) {
  live rows = List.filled_by(film.morning.wall.anchors.size, index => anchor_row(film, index))
  live table = data_table.table(@rows, row => row.name, anchor_columns)

  <data_table.Table
    table={@table}
    label="Each anchor's worst load"
    cards={false}
    class="loads anchor-table"
  >
    view cell(row, field) {
      match field {
        "rating" => "{words.kilonewtons(row.rating)} kN"
        "load" => <strong class={strain(row.load / row.rating)}>
          "{words.kilonewtons(row.load)} kN"
        </strong>
        else => "{@table.cell_text(row, field)}"
      }
    }
  </data_table.Table>
}
