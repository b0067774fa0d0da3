import icons { Icon }
import ./desk

pub view Toolbar() {
  <header>
    <strong class="title"><Icon name={icons.gauge}/>"Gas Probe Report"</strong>
    <Status/>
  </header>
}

view Status() {
  <p role="status" class="standing">
    if desk.is_draft {
      <span class="badge warning">"Draft"</span>
    } else {
      <span class="badge success">"Final"</span>
    }
  </p>
}
