import widgets/toasts
import ./views/network_screen { NetworkScreen }
import ./views/summary { Summary }

view Page() {
  <div class="app">
    <header class="masthead">
      <h1><img src="/icon.svg" alt=""/>"Up the Line"</h1>
    </header>
    <main><Summary/><NetworkScreen/></main>
    <toasts.ToastList/>
  </div>
}
