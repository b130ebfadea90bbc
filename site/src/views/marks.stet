// The marks beside the mast, which say what kind of mirage is seen from each height.
import icons { Icon }
import ../rules/light { every_eye, highest_eye, lowest_eye }
import ../rules/mirage_kind { MirageKind }
import ../telescope

table shape_of(kind: MirageKind) -> icons.Drawing {
  :out_of_sight => icons.x
  :no_mirage    => icons.minus
  :inferior     => icons.chevron_down
  :superior     => icons.chevron_up
  :fata_morgana => icons.diamond
}

pub view Marks() {
  <div class="marks" role="group" aria-label="The kind of mirage from each height">
    for eye in every_eye {
      kind = telescope.marks[eye - lowest_eye] else continue
      percent = 100.0 * F64(eye - lowest_eye) / F64(highest_eye - lowest_eye)
      <span role="img" aria-label="{eye} m: {kind.title}" style.bottom="{percent}%">
        <Mark kind={kind}/>
      </span>
    }
  </div>
}

pub view Mark(kind: MirageKind) {
  <Icon class="mark mark-{kind.name}" name={shape_of(kind)}/>
}
