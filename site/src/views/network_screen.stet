import ../state/preview
import ./outline { Outline }
import ./preview_panel { PreviewPanel }
import ./timeline { Timeline }

pub view NetworkScreen() {
  <div class="screen">
    <div class="card"><Timeline/><Outline/></div>
    <aside class="card" class.previewing={preview.is_open}>
      if preview.is_open { <PreviewPanel/> }
    </aside>
  </div>
}
