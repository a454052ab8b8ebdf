// The workshop's panel.
import ../fields
import ../wording { complaint }
import ../workshop
import ./panel { Routes }

pub view Nameplate() {
  field = fields.open else return

  <section class="nameplate">
    <h2>"Workshop"</h2>
    {field.name}
  </section>
}

pub view Tools() {
  <Findings/>
  <Routes light={workshop.light}/>
}

// It keeps its height, so that a change doesn't move the controls from under the pointer.
view Findings() {
  <div class="findings" role="status" tabindex="0">
    if workshop.flaws.is_empty() {
      <p>"This field is sound."</p>
    } else {
      <ul aria-label="Why it can't be played">
        for i, flaw in workshop.flaws key i {
          <li class="flaw">{complaint(flaw, workshop.layout)}</li>
        }
      </ul>
    }
  </div>
}
