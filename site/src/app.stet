import icons { Icon }
import ./state/log
import ./views/summary { Summary }
import ./views/timeline { Timeline }

view Page() {
  <div class="app">
    <header class="masthead">
      <h1><Icon name={icons.footprints}/>"Where the Crawler Went"</h1>
      <p class="source">{log.file_name else "A made-up sample week"}</p>
    </header>
    <main><Summary/><Timeline/></main>
  </div>
}
