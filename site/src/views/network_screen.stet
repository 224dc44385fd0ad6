import ./outline { Outline }
import ./timeline { Timeline }

pub view NetworkScreen() {
  <div class="screen">
    <div class="card"><Timeline/><Outline/></div>
  </div>
}
